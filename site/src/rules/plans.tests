import ./helpers { loads, set_lengths, stacked }

// A cargo of each piece by itself, on these kinds, with the last to be lifted listed first.
fn singly(kinds: [Size]) -> List<Cargo> {
  List.filled_by(kinds.size, index => Cargo { kind: kinds[index], layers: [[index]] }).reversed()
}

test "among like trailers, the lower numbers are called in first and the empty ones come last" {
  var job = stacked(3, ["", "", "3", "1 | 2"])
  job.change_trailer(2, Trailer { max_layers: 4 })
  plan = Plan(job, singly([1, 0, 0]))
  expect loads(plan.job) == ["2", "1", "3", ""] and plan.cost() == Cost { carrying: 3 }
}

test "new trailers fill the gaps in the numbers, and special orders name one that the job had" {
  var job = stacked(4, ["", "", ""])
  job.remove_trailer(1)
  job.change_trailer(2, Trailer { max_length: 18 })
  set_lengths(edit job, [6, 6, 17, 17])
  plan = Plan(job, singly([0, 0, 1, 1]))
  expect loads(plan.job) == ["3", "4", "1", "2"] and plan.job.usual_trailer() == Trailer {}
  expect plan.orders == [SpecialOrder { number: 1, like: 2 }]
  expect plan.cost() == Cost { special_orders: 1, carrying: 4, added: 2 }
}

test "an old special order is like any trailer with its limits, and adds nothing to the cost" {
  var job = stacked(3, [])
  job.add_trailer(Trailer {}, is_special_order: true)
  job.add_trailer(Trailer {})
  plan = Plan(job, singly([0, 0, 0]))
  expect loads(plan.job) == ["1", "2", "3"] and plan.job.special_orders == Set.of([1])
  expect plan.orders.is_empty() and plan.cost() == Cost { carrying: 3, added: 1 }
}

test "a plan replaces one that isn't clean at any cost, and a clean one only if it's cheaper" {
  together = [Cargo { kind: 0, layers: [[0, 1]] }]
  expect Plan(stacked(2, ["2 | 1"]), singly([0, 0])).is_improvement()
  expect Plan(stacked(2, ["1", "2"]), together).is_improvement()
  expect not Plan(stacked(2, ["", "1 | 2"]), together).is_improvement()
}

test "kept trailers are passed over, and the others of their kind are called in by number" {
  job = stacked(5, ["", "4 | 5", "", "", ""])
  plan = Plan(job, singly([0, 0, 0]), scope: :only_unloaded)
  expect loads(plan.job) == ["1", "4 | 5", "2", "3", ""]
  expect plan.cost() == Cost { carrying: 4 } and plan.count_kept() == 1
}

test "a kept trailer is copied, whether it's the usual kind or a special order" {
  var job = stacked(4, ["3", "4"])
  job.change_trailer(1, Trailer { max_length: 18 })
  set_lengths(edit job, [6, 17])
  plan = Plan(job, singly([0, 1]), scope: :only_unloaded)
  expect loads(plan.job) == ["3", "4", "2", "1"]
  expect plan.orders == [SpecialOrder { number: 3, like: 1 }]
  expect plan.cost() == Cost { special_orders: 1, carrying: 4, added: 2 } and plan.count_kept() == 2
}

test "only a kept trailer counts as renumbered, and only if a new load comes before it" {
  job = stacked(4, ["4", "1", "3"])
  cargo = Cargo { kind: 0, layers: [[1]] }
  expect Plan(job, [cargo], scope: :only_unloaded).renumbered() == [1, 3]
  expect Plan(job, singly([0, 0, 0, 0])).renumbered().is_empty()
}

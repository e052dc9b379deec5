import ./helpers { set_lengths, stacked }

test "a report warns just when steel is left behind, and stays just when it has a special order" {
  (is_left, is_ordered) = (each(true, false), each(true, false))
  orders: List<SpecialOrder> = if is_ordered { [SpecialOrder { number: 2, like: 1 }] } else { [] }
  report = of_loading_in_order(stacked(if is_left { 3 } else { 2 }, ["1", "2"]), 1, orders)
  expect report.is_warning == is_left and report.stays == is_ordered
}

test "an obstacle warns unless all is loaded, and only stays if it names something to mend" {
  var job = stacked(3, ["2 | 1"])
  set_lengths(edit job, [10, 10, 19])
  expect of_obstacle(:all_loaded, stacked(1, ["1"]))
    is Report { is_warning: false, stays: false, .. }
  expect of_obstacle(:none_can_be_carried, job) is Report { is_warning: true, stays: false, .. }
  expect of_obstacle(:buried(0, 1), job) is Report { is_warning: true, stays: true, .. }
}

import random
import ./clean { Cost }
import ./helpers { job_of, loads, planned, set_lengths, stacked }
import ./job { Job }
import ./obstacles
import ./steel { Across, Bays, Kg, Layers, Length, Meters, Piece, Trailer, Weight }

test "long and short pieces ride apart, if there's a bay for each" {
  var job = job_of([12, 6, 12, 6], [""], limits: Trailer { across: 1 })
  expect loads(planned(job).job) == ["1 | 3", "2 | 4"]
  job.site.bays = 1
  expect loads(planned(job).job) == ["1", "2 | 3", "4"]
}

test "a piece may overhang by just what the site allows" {
  expect loads(planned(job_of([6.5, 6], [""], limits: Trailer { across: 1 })).job) == ["1 | 2"]
  expect loads(planned(job_of([6.501, 6], [""], limits: Trailer { across: 1 })).job) == ["1", "2"]
}

test "layers are left short to save a trailer, within the layer limit" {
  var job = job_of([6, 12, 6, 6, 12, 12], [""], limits: Trailer { across: 2, max_layers: 4 })
  expect loads(planned(job).job) == ["1 | 2 3 | 4 5 | 6"]
  job.change_trailer(1, Trailer { across: 2, max_layers: 3 })
  expect planned(job).cost() == Cost { carrying: 2, added: 1 }
}

test "a special order is like the first trailer that could carry its piece, though a later one holds more" {
  var job = stacked(4, ["", "", ""])
  job.change_trailer(1, Trailer { max_length: 18, across: 1, max_layers: 1 })
  job.change_trailer(2, Trailer { max_length: 19, across: 2, max_layers: 1 })
  set_lengths(edit job, [17; 4])
  expect planned(job).orders.map(order => order.like) == [1]

  // One piece that calls for the wider kind is enough, wherever it comes.
  job.change_piece(each(0..4), "L", 100, 19)
  expect planned(job).cost() == Cost { special_orders: 1, carrying: 2, added: 1 }
}

test "the unloaded pieces go on the empty trailers, and pass over one that's kept" {
  var job = stacked(5, ["", "1", ""])
  for number in 1..=3 { job.change_trailer(number, Trailer { across: 1 }) }
  set_lengths(edit job, [6, 12, 6, 12, 6])
  expect loads(planned(job, scope: :only_unloaded).job) == ["2 | 4", "1", "3 | 5"]
}

test "a new load only waits through a kept trailer's lifts if there's a bay for each" {
  var job = stacked(4, ["2 | 3"])
  expect planned(job, scope: :only_unloaded).cost() == Cost { carrying: 2, added: 1 }
  job.site.bays = 1
  expect loads(planned(job, scope: :only_unloaded).job) == ["2 | 3", "1", "4"]
}

test "new loads share the one bay that a kept trailer leaves" {
  var job = stacked(6, ["1 | 6"])
  job.change_trailer(1, Trailer { across: 1 })
  set_lengths(edit job, [6, 12, 6, 12, 6, 6])
  expect loads(planned(job, scope: :only_unloaded).job) == ["1 | 6", "2", "3 | 4", "5"]
}

// Has up to six pieces and three trailers, with so few sizes that limits are often met exactly.
fn small_job(seed: u32) -> Job {
  var rng = random.new(seed), job = Job("Small")
  job.site.bays = Bays(1 + rng.below(4))
  job.site.overhang = Meters(rng.below(2))
  for _ in 0..min(3, rng.below(8)) {
    job.add_trailer(
      if rng.below(5) == 0 {
        job.usual_trailer()
      } else {
        Trailer {
          max_weight: Weight(Kg((2 + rng.below(7)) * 1000)),
          max_length: Length(Meters(6 + rng.below(4))),
          across: Across(1 + rng.below(3)),
          max_layers: Layers(1 + rng.below(4)),
        }
      },
      is_special_order: rng.below(4) == 0,
    )
  }

  if rng.below(8) == 0 { job.remove_trailer(1) }
  for lift in 1..=min(6, rng.below(16)) {
    job.add_piece(
      "B{lift}",
      Weight(Kg((1 + rng.below(4)) * 1000)),
      Length(Meters(4 + rng.below(6))),
    )
  }

  job
}

// A small job with up to five more pieces, which are loaded and may come anywhere in the order. A
// few of them are buried, or break a limit.
fn partly_loaded_job(seed: u32) -> Job {
  var rng = random.new(seed +% 1), job = small_job(seed)
  numbers = job.trailer_numbers()
  if numbers.is_empty() { return job }
  for count in 0..1 + rng.below(5) {
    job.add_piece("K{count}", 500, Length(Meters(if rng.below(20) == 0 { 7 } else { 4 })))
    job.reorder(job.pieces.size - 1, rng.below(job.pieces.size))
  }

  for index in reverse 0..job.pieces.size {
    if not job.pieces[index].mark.starts_with("K") { continue }
    number = numbers[rng.below(numbers.size)]
    count = job.pieces.count(piece => piece.is_on(number))
    job.move(index, helpers.at(number, count / job.trailers[number].across + 1))
    if rng.below(20) == 0 { job.move_under(index, number) }
  }

  job
}

// The model takes the README's words: it tries each way to share out the unloaded pieces, each
// trailer for each share, and each way to split a share into layers. Loaded trailers are kept.
fn cheapest_cost(job: Job) -> Cost? {
  owned = job.trailer_numbers().map(number => job.trailers[number])
  usual = usual_kind(job)
  var waiting = List<Size>(), kept_shares = List<List<Size>>(), free = List<Trailer>()
  for index, piece in job.pieces {
    if piece.place is none and (takes(usual, piece) or owned.any(it => takes(it, piece))) {
      waiting.push(index)
    }
  }

  for number, trailer in job.trailers {
    share = List
      .filled_by(job.pieces.size, index => Size(index))
      .filter(index => job.pieces[index].is_on(number))
    if share.is_empty() { free.push(trailer) } else { kept_shares.push(share) }
    if not is_sound(trailer, share.map(index => job.pieces[index]), job) { return none }
  }

  sharings(waiting.size)
    .map(shares => shares.map(share => share.map(it => waiting[it])))
    .filter(shares => fit_the_bays(shares + kept_shares, job))
    .filter_map(
      shares => cheapest_for(shares.map(share => share.map(index => job.pieces[index])), free, job)
    )
    .min()
    .map(cost => Cost { ..cost, carrying: cost.carrying + kept_shares.size })
}

fn usual_kind(job: Job) -> Trailer {
  for number in job.trailer_numbers().reversed() {
    if not job.special_orders.has(number) { return job.trailers[number] }
  }

  job.trailer_numbers().last().map(number => job.trailers[number]) else Trailer {}
}

fn fit_the_bays(shares: [List<Size>], job: Job) -> Bool {
  shares.all(share => {
    shares.count(other => other[0] <= share[0] <= other[other.size - 1]) <= job.site.bays
  })
}

// Whether a load, which is given in lifting order, is clean in the layers that it has.
fn is_sound(trailer: Trailer, share: [Piece], job: Job) -> Bool {
  share.sum(piece => piece.weight) <= trailer.max_weight
    and share.map(piece => -piece.layer()) == share.map(piece => -piece.layer()).sorted()
    and share.all(piece => {
      under = share.filter(other => other.layer() == piece.layer() - 1)
      takes(trailer, piece)
        and piece.layer() <= trailer.max_layers
        and share.count(other => other.layer() == piece.layer()) <= trailer.across
        and (under.is_empty() or under.any(it => piece.length - it.length <= job.site.overhang))
    })
}

fn takes(trailer: Trailer, piece: Piece) -> Bool {
  piece.weight <= trailer.max_weight and piece.length <= trailer.max_length
}

fn sharings(count: Size) -> List<List<List<Size>>> {
  if count == 0 { return [[]] }
  var all = List<List<List<Size>>>()
  for shares in sharings(count - 1) {
    for at in 0..=shares.size {
      var more = copy shares
      if at == shares.size { more.push([]) }
      more[at].push(count - 1)
      all.push(more)
    }
  }

  all
}

fn cheapest_for(shares: [List<Piece>], free: [Trailer], job: Job) -> Cost? {
  share = shares.first() else return Cost {}
  var costs = List<Cost>()
  for at, trailer in free {
    if not holds(trailer, share, job) { continue }
    var others: List<Trailer> = copy free
    others.remove(at)
    costs.push(cheapest_for(shares[1..], others, job) else continue)
  }

  owned = job.trailer_numbers().map(number => job.trailers[number])
  usual = usual_kind(job)
  special = share
    .filter(piece => not takes(usual, piece))
    .filter_map(piece => copy owned.first_where(it => takes(it, piece)))
  orders = if holds(usual, share, job) { 0 } else { 1 }
  if (orders == 0 or special.any(it => holds(it, share, job)))
      and cheapest_for(shares[1..], free, job) is some(rest) {
    costs.push(Cost { ..rest, special_orders: rest.special_orders + orders, added: rest.added + 1 })
  }

  costs.min().map(cost => Cost { ..cost, carrying: shares.size })
}

fn holds(trailer: Trailer, share: [Piece], job: Job) -> Bool {
  share.sum(piece => piece.weight) <= trailer.max_weight
    and share.all(piece => takes(trailer, piece))
    and can_stack([], share, trailer.max_layers, trailer.across, job.site.overhang)
}

// Whether the rest can lie under this layer, in so many more.
fn can_stack(above: [Piece], rest: [Piece], layers: Int, across: Int, overhang: Meters) -> Bool {
  if rest.is_empty() or layers == 0 { return rest.is_empty() }
  for count in 1..=min(across, rest.size) {
    is_borne =
      above.all(upper => rest[..count].any(lower => upper.length - lower.length <= overhang))
    if is_borne and can_stack(rest[..count], rest[count..], layers - 1, across, overhang) {
      return true
    }
  }

  false
}

test "a small job's plan is as cheap as the plain model's cheapest" (seed: u32) {
  job = small_job(seed)
  expect cheapest_cost(job) == planned(job).cost()
}

test "around kept trailers, the plan is as cheap as the model's, and is only refused if it has none" (
  seed: u32,
) {
  job = partly_loaded_job(seed)
  cheapest = cheapest_cost(job)
  if cheapest is not none {
    expect cheapest == planned(job, scope: :only_unloaded).cost()
  }

  match obstacles.find(job) {
    none => expect cheapest is not none
    some(:all_loaded | :none_can_be_carried) => expect cheapest_cost(without_loaded(job)) == Cost {}
    else => expect cheapest is none
  }
}

fn without_loaded(job: Job) -> Job {
  var rest = copy job
  for index, piece in reverse job.pieces {
    if piece.place is not none { rest.remove_piece(index) }
  }

  rest
}

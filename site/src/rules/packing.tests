import ./faults
import ./helpers { Draw, drawn, loads, scattered, set_lengths, set_weights, stacked }
import ./score
import ./steel { Bays, Length }

test "trailers are filled in order, up to their weight, and more are added" {
  var job = stacked(7, ["7 | 1"])
  job.change_trailer(1, Trailer { max_weight: 1500 })
  load_in_order(edit job)
  expect loads(job) == ["1 2 | 3 4 5", "6 7"]
}

test "a long piece gets the trailer that can take it, or else stays unloaded" {
  var job = stacked(4, ["", "", ""])
  job.change_trailer(2, Trailer { max_length: 20 })
  set_lengths(edit job, [18, 25])
  load_in_order(edit job)
  expect loads(job) == ["", "1 3 4", ""]
}

fn decks(job: Job) -> List<Length> {
  job.trailer_numbers().map(number => job.trailers[number].max_length)
}

test "a long piece gets a new trailer when short ones have taken the only long one" {
  var job = stacked(3, ["3", "1 2"])
  job.change_trailer(1, Trailer { max_length: 18 })
  set_weights(edit job, [11_000, 11_000, 3000])
  set_lengths(edit job, [6, 6, 17])
  load_in_order(edit job)
  expect loads(job) == ["1 2", "", "3"] and decks(job) == [18, 13.6, 18]
}

test "a new trailer is like the last, or else like the first that could carry the piece" {
  var job = stacked(5, ["", "", ""])
  job.change_trailer(1, Trailer { max_length: 20 })
  job.change_trailer(2, Trailer { max_length: 18 })
  set_weights(edit job, [20_000; 5])
  set_lengths(edit job, [17, 17, 17, 6, 6])
  expect load_in_order(edit job) == [SpecialOrder { number: 4, like: 1 }]
  expect loads(job) == ["1", "2", "4", "3", "5"] and decks(job) == [20, 18, 13.6, 20, 13.6]
}

test "a new trailer that fills a gap in the numbers isn't itself copied" {
  var job = stacked(5, ["", "", "", ""])
  job.remove_trailer(1)
  job.change_trailer(2, Trailer { max_length: 18 })
  job.change_trailer(3, Trailer { max_length: 20 })
  set_weights(edit job, [20_000; 5])
  set_lengths(edit job, [17, 19, 19, 17, 6])
  load_in_order(edit job)
  expect loads(job) == ["3", "1", "2", "5", "4"] and decks(job) == [20, 18, 20, 13.6, 18]
}

test "a piece stays unloaded if one trailer has the length and only another has the weight" {
  var job = stacked(1, ["", ""])
  job.change_trailer(1, Trailer { max_weight: 10_000, max_length: 18 })
  job.change_piece(0, "H", 15_000, 17)
  load_in_order(edit job)
  expect loads(job) == ["", ""]
}

test "a job with no trailers gets the usual kind, and leaves what that can't carry" {
  var job = stacked(2, [])
  set_lengths(edit job, [13.601, 13.6])
  load_in_order(edit job)
  expect loads(job) == ["2"] and job.trailers[1] == Trailer {}
}

test "a load is five layers high at most, on the usual trailer" {
  var job = stacked(6, [""])
  job.change_trailer(1, Trailer { across: 1 })
  load_in_order(edit job)
  expect loads(job) == ["1 | 2 | 3 | 4 | 5", "6"]
}

test "a load keeps to its trailer's layer limit, which a new trailer copies" {
  var job = stacked(6, [""])
  job.change_trailer(1, Trailer { across: 2, max_layers: 2 })
  set_lengths(edit job, [6, 12, 6, 6, 12, 12])
  load_in_order(edit job)
  expect loads(job) == ["1 2 | 3 4", "5 6"] and job.trailers[2].max_layers == 2

  job.change_trailer(1, Trailer { across: 1, max_layers: 6 })
  load_in_order(edit job)
  expect loads(job) == ["1 | 2 | 3 | 4 | 5 | 6", ""]
}

test "the plan keeps to every limit, and needs no extra lifts" (draws: List<Draw>, bays: Bays) {
  var job = drawn(draws, bays)
  load_in_order(edit job)
  expect faults.find_all(job).all(fault => fault is :long_on_short(_, _))
  expect score.of_job(job).extra_lifts == 0
  expect job.pieces.all(piece => piece.place is not none)
}

test "a larger plan crowds no layer, keeps to the layer limits, and needs just one bay" (
  seed: u32,
) {
  var job = scattered(seed, 1)
  load_in_order(edit job)
  expect faults.find_all(job).all(fault => fault is :long_on_short(_, _))
  expect job.pieces
    .filter_map(piece => piece.place)
    .all(place => place.layer <= job.trailers[place.trailer].max_layers)
  expect score.of_job(job).extra_lifts == 0
}

test "just the pieces that one of the trailers could carry are loaded" (seed: u32) {
  var job = scattered(seed, 1)
  trailers = job.trailers.values()
  load_in_order(edit job)
  for piece in job.pieces {
    expect (piece.place is not none)
      == trailers.any(it => piece.weight <= it.max_weight and piece.length <= it.max_length)
  }
}

test "each new trailer is the usual kind, or is reported with the first that could carry its piece" (
  seed: u32,
) {
  start = scattered(seed, 1)
  var job = copy start
  orders = load_in_order(edit job)
  var expected = List<SpecialOrder>()
  for number in start.trailers.size + 1..=job.trailers.size {
    piece = job.pieces.first_where(it => it.is_on(number)) else panic("a new trailer is used")
    able = start.trailer_numbers().filter(other => {
      piece.weight <= start.trailers[other].max_weight
        and piece.length <= start.trailers[other].max_length
    })

    like = if able.has(start.trailers.size) { start.trailers.size } else { able[0] }
    expect job.trailers[number] == start.trailers[like]
    if like != start.trailers.size { expected.push(SpecialOrder { number, like }) }
  }

  expect orders == expected
}

test "a special order is filled and copied like any trailer, but isn't the usual kind" {
  var job = stacked(4, [""])
  job.add_trailer(Trailer { max_length: 18 }, is_special_order: true)
  set_weights(edit job, [20_000; 4])
  set_lengths(edit job, [6, 6, 6, 17])
  expect load_in_order(edit job) == [SpecialOrder { number: 4, like: 2 }]
  expect loads(job) == ["1", "2", "3", "4"] and decks(job) == [13.6, 18, 13.6, 18]
  expect job.special_orders == Set.of([2, 4])
}

import ./faults
import ./helpers { Draw, drawn, loads, scattered, set_lengths, stacked }
import ./score
import ./steel { Bays }

test "trailers are filled in order, up to their weight, and more are added" {
  var job = stacked(7, ["7 | 1"])
  job.change_trailer(1, Trailer { max_weight: 1500 })
  load_in_order(edit job)
  expect loads(job) == ["1 2 | 3 4 5", "6 7"]
}

test "a long piece gets the trailer that can take it, or else stays unloaded" {
  var job = stacked(4, ["", "", ""])
  job.change_trailer(2, Trailer { max_length: 20 })
  set_lengths(edit job, [18, 25])
  load_in_order(edit job)
  expect loads(job) == ["", "1 3 4", ""]
}

test "a load is never more than five layers high" {
  var job = stacked(6, [""])
  job.change_trailer(1, Trailer { across: 1 })
  load_in_order(edit job)
  expect loads(job) == ["1 | 2 | 3 | 4 | 5", "6"]
}

test "the plan keeps to every limit, and needs no extra lifts" (draws: List<Draw>, bays: Bays) {
  var job = drawn(draws, bays)
  load_in_order(edit job)
  expect faults.find_all(job).all(fault => fault is :long_on_short(_, _))
  expect score.of_job(job).extra_lifts == 0
  expect job.pieces.all(piece => piece.place is not none or piece.length > 7)
}

test "a larger plan crowds no layer, is at most five high, and needs just one bay" (seed: u32) {
  var job = scattered(seed, 1)
  load_in_order(edit job)
  expect faults.find_all(job).all(fault => fault is :long_on_short(_, _))
  expect job.pieces.all(piece => piece.layer() <= 5)
  expect score.of_job(job).extra_lifts == 0
}

import ./helpers { at, set_lengths, stacked }
import ./steel { Layers, Trailer }

test "a trailer may carry exactly its limits, and not a hair more" {
  var job = stacked(3, ["1 2 3"])
  job.change_trailer(1, Trailer { max_weight: 600, max_length: 10 })
  expect find_all(job) == [] and is_within_weight_and_length(job, 1)

  job.change_trailer(1, Trailer { max_weight: 599.99, max_length: 10 })
  expect find_all(job) == [:overweight(1)] and not is_within_weight_and_length(job, 1)

  job.change_trailer(1, Trailer { max_weight: 600, max_length: 10 })
  set_lengths(edit job, [10, 10.001])
  expect find_all(job) == [:too_long(1)] and not is_within_weight_and_length(job, 1)
}

test "a layer with more pieces than fit across is flagged" {
  expect find_all(stacked(7, ["1 2 3 | 4 5 6 7"])) == [:crowded(at(1, 1))]
}

test "a trailer that's stacked over its layer limit is flagged once, however far over" {
  var job = stacked(6, ["1 2 | 3 | 4", "5 | 6"])
  job.change_trailer(1, Trailer { max_layers: 3 })
  expect find_all(job) == []

  job.change_trailer(1, Trailer { max_layers: each<Layers>(1, 2) })
  expect find_all(job) == [:too_high(1)]
}

test "a beam is judged by the longest one in the layer just under it" {
  var job = stacked(6, ["1 2 | 3 4 | 5", "6"])
  set_lengths(edit job, [8.501, 8.5, 8, 3, 13, 13])
  expect find_all(job) == [:long_on_short(0, 8)]

  job.site.overhang = 0
  expect find_all(job) == [:long_on_short(0, 8), :long_on_short(1, 8)]
}

test "an unloaded piece has no faults" {
  var job = stacked(1, [""])
  set_lengths(edit job, [100])
  expect find_all(job) == []
}

import ./helpers { set_lengths, stacked }
import ./steel { Trailer }

test "with nothing to load, it doesn't matter how the trailers are loaded" {
  expect find(stacked(2, ["2 | 1"])) == :all_loaded

  var job = stacked(3, ["2 | 1"])
  set_lengths(edit job, [10, 10, 13.601])
  expect find(job) == :none_can_be_carried
}

test "a kept trailer with a fault or a buried piece rules out a clean plan" {
  expect find(stacked(3, ["", "2 | 1"])) == :buried(0, 2)

  var job = stacked(3, ["1 | 2"])
  expect find(job) is none
  set_lengths(edit job, [11])
  expect find(job) == :fault(:long_on_short(0, 10))
  job.change_trailer(1, Trailer { max_weight: 300, max_layers: 1 })
  expect find(job) == :fault(:too_high(1))
}

test "a piece needs a bay beside the kept trailers, whether or not it's loaded" {
  var job = each(stacked(6, ["2 | 5", "1 | 4"]), stacked(6, ["2 | 5", "1 | 4", "3"]))
  expect find(job) == :no_bay(2, [1, 2])
  job.site.bays = 3
  expect find(job) is none
}

test "a piece that no trailer could carry needs no bay" {
  var job = stacked(4, ["1 | 3"])
  job.site.bays = 1
  expect find(job) == :no_bay(1, [1])
  set_lengths(edit job, [10, 19])
  expect find(job) is none
}

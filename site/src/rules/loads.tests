import ./helpers { stacked }

test "each trailer lists its layers from the deck up, and weighs what its pieces do" {
  job = stacked(7, ["1 | 4 2 | 6", "3", ""])
  expect all_loads(job).map(load => load.layers) == [[[5], [1, 3], [0]], [[2]], []]
  expect all_loads(job).map(load => load.weight) == [1300, 300, 0]
  expect unloaded(job) == [4, 6] and unloaded_weight(job) == 1200
}

test "weights that floats would round add up exactly" {
  var job = stacked(2, ["1 2"])
  job.change_piece(0, "B1", 0.1, 1)
  job.change_piece(1, "B2", 0.2, 1)
  expect weight_on(job, 1) == 0.3
}

test "trailers are listed by number, whenever they were added" {
  var job = stacked(0, ["", ""])
  job.remove_trailer(1)
  job.add_trailer(Trailer {})
  expect all_loads(job).map(load => load.number) == [1, 2]
}

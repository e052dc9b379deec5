import ./helpers { stacked }

test "a load in lifting order goes straight up" {
  expect play(stacked(3, ["1 2 | 3"])) == [
    :arrive(1), :erect_from_trailer(0), :erect_from_trailer(1), :erect_from_trailer(2), :leave(1),
  ]
}

test "whole layers come off a buried piece, and its own layer stays" {
  expect play(stacked(5, ["4 | 2 5 | 1 3"])) == [
    :arrive(1),
    :find_buried(0),
    :set_down(3),
    :set_down(1),
    :set_down(4),
    :erect_from_trailer(0),
    :erect_from_ground(1),
    :erect_from_trailer(2),
    :leave(1),
    :erect_from_ground(3),
    :erect_from_ground(4),
  ]
}

test "when the bays are full, the trailer with the fewest pieces left is emptied" {
  expect play(stacked(6, ["1 | 4 5", "2 | 6", "3"]))[4..9]
    == [:need_bay(2, 2), :set_down(5), :leave(2), :arrive(3), :erect_from_trailer(2)]
}

test "each number of bays holds just that many trailers" {
  // Every trailer is needed before any is finished with.
  var job = stacked(10, ["1 | 6", "2 | 7", "3 | 8", "4 | 9", "5 | 10"])
  for bays in 1..=4 {
    job.site.bays = bays
    steps = play(job)
    expect steps[2 * bays..][..4]
      == [:need_bay(bays, 1), :set_down(5), :leave(1), :arrive(bays + 1)]
    expect steps.count(step => step is :need_bay(_, _)) == 5 - bays
  }
}

test "an unloaded piece is skipped, and an empty trailer never comes" {
  expect play(stacked(2, ["", "2"])) == [:skip(0), :arrive(2), :erect_from_trailer(1), :leave(2)]
  expect play(stacked(0, [])) == []
}

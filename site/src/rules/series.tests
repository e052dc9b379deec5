import ./helpers { Draw, drawn, loads, stacked }
import ./packing
import ./steel { Bays, Meters, Room }

// B1 is exchanged with B4 and not B2, since both save a lift, and that leaves nothing buried.
test "each exchange starts from the last one's job, and only those that are made are counted" {
  var job = stacked(4, ["2 | 1", "4 | 3"])
  job.site.bays = 1
  var series = Series(job)
  for index in 0..4 { series.improve(index) }
  expect loads(series.job) == ["3 | 4", "1 | 2"] and series.count == 2 and series.start == job
}

// A plan that's loaded in order needs no ground, and has long beams on short ones to tempt the
// search.
test "no exchange in a run takes ground space over the site's room, or further over it" (
  draws: List<Draw>,
  bays: Bays,
  meters: u8,
  is_in_order: Bool,
) {
  var job = drawn(draws, bays)
  job.site.ground = Room(Meters(meters % 20))
  if is_in_order { packing.load_in_order(edit job) }
  var series = Series(job)
  for index in 0..job.pieces.size {
    before = score.of_job(series.job).peak_ground
    series.improve(index)
    expect score.of_job(series.job).peak_ground <= max(job.site.ground, before)
  }
}

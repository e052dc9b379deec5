import ./helpers { loads, stacked }

// B1 is exchanged with B4 and not B2, since both save a lift, and that leaves nothing buried.
test "each exchange starts from the last one's job, and only those that are made are counted" {
  var job = stacked(4, ["2 | 1", "4 | 3"])
  job.site.bays = 1
  var series = Series(job)
  for index in 0..4 { series.improve(index) }
  expect loads(series.job) == ["3 | 4", "1 | 2"] and series.count == 2 and series.start == job
}

import ./helpers { set_lengths, stacked }
import ./steel { Trailer }

test "a clean plan may work from as many trailers at once as there are bays" {
  var job = stacked(4, ["1 | 3", "", "2 | 4"])
  expect is_clean(job) and count_carrying(job) == 2

  job.site.bays = 1
  expect not is_clean(job)
}

test "a plan with a buried piece or a long on short isn't clean" {
  expect not is_clean(stacked(2, ["2 | 1"]))

  var job = stacked(2, ["1 | 2"])
  set_lengths(edit job, [10.5])
  expect is_clean(job)
  set_lengths(edit job, [10.501])
  expect not is_clean(job)
}

test "a plan that's over any of a trailer's limits isn't clean" {
  var job = stacked(3, ["1 | 2 3"])
  full = Trailer { max_weight: 600, max_length: 10, across: 2, max_layers: 2 }
  job.change_trailer(1, full)
  expect is_clean(job)
  for trailer in [
    Trailer { ..full, max_weight: 599.99 },
    Trailer { ..full, max_length: 9.999 },
    Trailer { ..full, across: 1 },
    Trailer { ..full, max_layers: 1 },
  ] {
    job.change_trailer(1, trailer)
    expect not is_clean(job)
  }
}

test "a clean plan only leaves what no trailer could carry, or the usual kind if there's none" {
  var job = each(stacked(1, [""]), stacked(1, []))
  expect not is_clean(job)
  set_lengths(edit job, [13.601])
  expect is_clean(job)
}

import ./helpers { Draw, drawn, loads, set_lengths, stacked }
import ./steel { Bays, Meters, Room, Trailer }

fn partner(job: Job, first: Size) -> Size? { best_for(job, first)?.second }

test "a buried piece is exchanged with the one that helps most" {
  job = stacked(3, ["3 | 2 | 1"])
  expect partner(job, 0) == 2
  expect exchanged(job, 0, 2).map(loads) == ["1 | 2 | 3"]
}

test "an exchange that helps is held back by either limit, however slightly" {
  var job = stacked(3, ["3 | 2", "1"])
  set_lengths(edit job, [9, 10, 10])
  job.change_trailer(2, Trailer { max_weight: 300, max_length: 10 })
  expect exchanged(job, 2, 0) is not none
  for trailer in [Trailer { max_weight: 299.99 }, Trailer { max_length: 9.999 }] {
    job.change_trailer(2, trailer)
    expect exchanged(job, 2, 0) is none and exchanged(job, 0, 2) is none
  }
}

test "an overweight trailer is only offered an exchange that cures it" {
  var job = stacked(4, ["4 | 3", "1 2"])
  job.change_trailer(1, Trailer { max_weight: 450 })
  expect partner(job, 3) == 0 and partner(job, 2) is none
}

test "a lift is never saved by putting a long beam on a short one" {
  var job = stacked(2, ["2 | 1"])
  set_lengths(edit job, [12, 6])
  expect partner(job, 0) is none
}

// The only cure for the piece that's too long is the one on the longer trailer, `gap` lifts later.
fn far_apart(gap: Size) -> Job {
  var job = stacked(gap + 1, ["1", "{gap + 1}"])
  job.change_trailer(2, Trailer { max_length: 16 })
  set_lengths(edit job, [15])
  job
}

test "pieces on different trailers are tried up to 24 lifts apart, in either direction" {
  expect partner(far_apart(24), 0) == 24 and partner(far_apart(24), 24) == 0
  expect partner(far_apart(25), 0) is none and partner(far_apart(25), 25) is none
}

test "pieces on one trailer are tried however far apart they're lifted" {
  expect partner(stacked(60, ["60 | 1"]), 0) == 59
}

test "a load with nothing wrong has no suspects" {
  expect suspects(stacked(5, ["1 | 2", "4 | 3"])) == [2, 3]
}

test "every trailer is a suspect when the bays run short" {
  var job = stacked(10, ["1 | 6", "2 | 7", "3 | 8", "4 | 9", "5"])
  job.site.bays = 4
  expect suspects(job) == [0, 1, 2, 3, 4, 5, 6, 7, 8]
}

test "the shortlist has the best first, and names no piece twice" {
  found = [(0, 1, 5), (1, 2, 3), (3, 4, 4), (5, 6, 9)].map(((first, second, extra_lifts)) => {
    Exchange { first, second, after: Score { ..score.of_job(Job("Empty")), extra_lifts } }
  })

  expect shortlist(found, 2).map(it => (it.first, it.second)) == [(1, 2), (3, 4)]
  expect shortlist(found, 4).map(it => (it.first, it.second)) == [(1, 2), (3, 4), (5, 6)]
}

test "if any exchange in a small job is legal and helps, one is found" (
  draws: List<Draw>,
  bays: Bays,
  meters: u8,
) {
  var job = drawn(draws[..min(draws.size, 8)], bays)
  job.site.ground = Room(Meters(meters % 40))
  var helps = false
  for first, one in job.pieces {
    for second, other in job.pieces[..first] {
      trailers = [one.place?.trailer else continue, other.place?.trailer else continue]
      var after = copy job
      after.exchange(first, second)
      is_over = faults.find_all(after)
        .any(fault => fault is :overweight(_) | :too_long(_) and trailers.has(fault.trailer(after)))
      (was, would_be) = (score.of_job(job), score.of_job(after))
      has_room = would_be.peak_ground <= job.site.ground or would_be.peak_ground <= was.peak_ground
      if not is_over and has_room and would_be < was { helps = true }
    }
  }

  expect suspects(job).any(index => best_for(job, index) is not none) == helps
}

import ./helpers { loads, scattered, stacked, stand }
import ./score
import ./steel { Bays }

fn planned(job: Job) -> Plan {
  var search = Search(job)
  search.finish()
}

// The ticket allows 14, 23 and 52. These are what it says can be done.
test "a stand goes on few trailers, and planning it again finds nothing cheaper" {
  set_time_limit(3m)
  (count, bays, most) = each((160, 2, 12), (160, 1, 21), (600, 2, 45))
  var job = stand(count)
  job.site.bays = Bays(bays)
  plan = planned(job)
  expect plan.cost().carrying <= most and plan.job.pieces.all(piece => piece.place is not none)
  expect score.of_job(plan.job) == score.of_job(Job("Empty"))

  again = planned(plan.job)
  expect again.job == plan.job and not again.is_improvement()
}

test "a job with nothing to load is left as it is" {
  expect not planned(stacked(0, [])).is_improvement()
}

test "a job of unlike trailers gets a clean plan, and the same one in steps of any size" (
  seed: u32,
  bays: Bays,
) {
  set_time_limit(3m)
  job = scattered(seed, bays)
  var search = Search(job)
  search.advance(7)
  plan = search.finish()
  expect score.of_job(plan.job) == score.of_job(Job("Empty")) and plan.job == planned(job).job
}

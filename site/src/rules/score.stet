// How good a loading plan is, in a form that two plans can be compared by.
import ./faults
import ./job { Job }
import ./steel { Meters }
import ./tally
import ./unloading

// Lower is better. The fields are compared in order, so safety comes before the crane's time.
pub data Score {
  over_limits: Int,
  long_on_short: Int,
  extra_lifts: Int,
  peak_ground: Meters,
  buried: Int,
}

pub Score is Ordered

pub fn of_job(job: Job) -> Score {
  found = faults.find_all(job)
  totals = tally.count(unloading.play(job), job.pieces)
  Score {
    over_limits: found.count(fault => fault is :overweight(_) | :too_long(_)),
    long_on_short: found.count(fault => fault is :long_on_short(_, _)),
    extra_lifts: totals.extra_lifts,
    peak_ground: totals.peak_ground,
    buried: totals.buried,
  }
}

// How good a loading plan is, in a form that two plans can be compared by.
import ./faults
import ./job { Job }
import ./steel { Meters }
import ./tally
import ./unloading

// Lower is better. The fields are compared in order, so safety comes before the crane's time.
pub data Score {
  over_limits: Int,
  long_on_short: Int,
  extra_lifts: Int,
  peak_ground: Meters,
  buried: Int,
}

pub Score is Ordered

// A plan is better if it's lower in the first of these that differs, which is README.md's order.
pub proof fn safety_comes_first(a: Score, b: Score) {
  claim (a < b)
    == ((a.over_limits, a.long_on_short, a.extra_lifts, a.peak_ground, a.buried)
      < (b.over_limits, b.long_on_short, b.extra_lifts, b.peak_ground, b.buried))
}

pub fn of_job(job: Job) -> Score {
  // The exchanges' claims take their scores from here, so a slip here would get past them.
  claim result.over_limits
    == faults.find_all(job).count(fault => fault is :overweight(_))
      + faults.find_all(job).count(fault => fault is :too_long(_))
      + faults.find_all(job).count(fault => fault is :too_high(_))
      + faults.find_all(job).count(fault => fault is :crowded(_))
  claim result.long_on_short == faults.find_all(job).count(fault => fault is :long_on_short(_, _))
  claim result.extra_lifts == unloading.play(job).count(step => step is :set_down(_))
  claim result.peak_ground == tally.count(unloading.play(job), job.pieces).peak_ground
  claim result.buried == unloading.play(job).count(step => step is :find_buried(_))

  // No fault, of any kind, goes uncounted.
  claim result.over_limits + result.long_on_short == faults.find_all(job).size

  found = faults.find_all(job)
  totals = tally.count(unloading.play(job), job.pieces)
  Score {
    over_limits: found.count(
      fault => fault is :overweight(_) | :too_long(_) | :too_high(_) | :crowded(_)
    ),
    long_on_short: found.count(fault => fault is :long_on_short(_, _)),
    extra_lifts: totals.extra_lifts,
    peak_ground: totals.peak_ground,
    buried: totals.buried,
  }
}

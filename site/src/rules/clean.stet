// Whether a plan is fit to send to the shop, and what it costs.
import ./faults { Fault, is_fault }
import ./fleet { could_be_carried }
import ./job { Job }
import ./unloading

// Lower is cheaper, in the first of these that differs.
pub data Cost { special_orders: Int = 0, carrying: Int = 0, added: Int = 0 }

pub Cost is Ordered

pub proof fn special_orders_come_first(a: Cost, b: Cost) {
  claim (a < b)
    == ((a.special_orders, a.carrying, a.added) < (b.special_orders, b.carrying, b.added))
}

// Whether the crane, working in the bays that the site has, finds nothing buried and sets nothing
// down.
pub spec fn unloads_directly(job: Job) -> Bool {
  every step in unloading.play(job) { step is not :find_buried(_) | :set_down(_) }
}

// Whether there's no long on short, and nothing is over any of a trailer's four limits.
pub spec fn has_no_faults(job: Job) -> Bool {
  every fault: Fault { not is_fault(fault, job) }
}

// Whether every piece is loaded that one of the trailers of `start` could carry alone.
pub spec fn loads_all_it_can(job: Job, start: Job) -> Bool {
  every piece in job.pieces {
    if could_be_carried(piece, start) { piece.place is not none }
  }
}

pub fn is_clean(job: Job) -> Bool {
  claim result == (unloads_directly(job) and has_no_faults(job) and loads_all_it_can(job, job))

  faults.find_all(job).is_empty()
    and not unloading.play(job).any(step => step is :find_buried(_) | :set_down(_))
    and job.pieces.all(piece => piece.place is not none or not fleet.has_trailer_for(job, piece))
}

// Returns how many trailers carry steel.
pub fn count_carrying(job: Job) -> Int {
  job.trailers.keys().count(number => job.carries_steel(number))
}

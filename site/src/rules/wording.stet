// Says what's wrong with a load, in the words that the page and the loading sheets use.
import ./faults { Fault }
import ./figures { kg, meters }
import ./job { Job }
import ./loads

pub fn of_fault(fault: Fault, job: Job) -> Text {
  trailer = fault.trailer(job)
  limits = job.trailers[trailer]
  match fault {
    :overweight(_) => {
      excess = loads.weight_on(job, trailer) - limits.max_weight
      "Trailer {trailer} is {kg(excess)} over its limit of {kg(limits.max_weight)}."
    }
    :too_long(index) => {
      piece = job.pieces[index]
      "{piece.mark} is {meters(piece.length)} long, and trailer {trailer} takes {meters(limits.max_length)}."
    }
    :crowded(place) => {
      count = loads.pieces_at(job, place).size
      "Layer {place.layer} of trailer {trailer} has {count} pieces, and room for {limits.across}."
    }
    :long_on_short(index, support) => {
      piece = job.pieces[index]
      "{piece.mark} is {meters(piece.length)} long, and rests on {meters(support)} at most, on trailer {trailer}."
    }
  }
}

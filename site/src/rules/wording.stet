// Says what's wrong with a load, in the words that the page and the loading sheets use.
import ./faults { Fault }
import ./figures { kg, meters }
import ./job { Job }
import ./loads
import ./steel { Place }

pub fn of_fault(fault: Fault, job: Job) -> Text {
  trailer = trailer_of(fault, job)
  limits = job.trailers[trailer]
  match fault {
    :overweight(_) => {
      excess = loads.weight_on(job, trailer) - limits.max_weight
      "Trailer {trailer} is {kg(excess)} over its limit of {kg(limits.max_weight)}."
    }
    :too_long(index) => {
      piece = job.pieces[index]
      "{piece.mark} is {meters(piece.length)} long, and trailer {trailer} takes {meters(limits.max_length)}."
    }
    :crowded(place) => {
      count = loads.pieces_at(job, place).size
      "Layer {place.layer} of trailer {trailer} has {count} pieces, and room for {limits.across}."
    }
    :long_on_short(index, support) => {
      piece = job.pieces[index]
      "{piece.mark} is {meters(piece.length)} long, and rests on {meters(support)} at most, on trailer {trailer}."
    }
  }
}

pub fn trailer_of(fault: Fault, job: Job) -> Int {
  match fault {
    :overweight(trailer) | :crowded(Place { trailer, .. }) => trailer
    :too_long(index) | :long_on_short(index, _) =>
      job.pieces[index].place?.trailer else panic("only a loaded piece has a fault")
  }
}

// Says what's wrong with a load and what happens on site, in the words that the page and the
// loading sheets use.
import ./faults { Fault }
import ./figures { kg, meters }
import ./job { Job }
import ./loads
import ./steps { Step }

pub fn of_fault(fault: Fault, job: Job) -> Text {
  trailer = fault.trailer(job)
  limits = job.trailers[trailer]
  match fault {
    :overweight(_) => {
      excess = loads.weight_on(job, trailer) - limits.max_weight
      "Trailer {trailer} is {kg(excess)} over its limit of {kg(limits.max_weight)}."
    }
    :too_long(index) => {
      piece = job.pieces[index]
      "{piece.mark} is {meters(piece.length)} long, and trailer {trailer} takes {meters(limits.max_length)}."
    }
    :too_high(_) => {
      height = loads.layers_of(job, trailer).size
      "Trailer {trailer} has {height} layers, and its limit is {limits.max_layers}."
    }
    :crowded(place) => {
      count = loads.pieces_at(job, place).size
      "Layer {place.layer} of trailer {trailer} has {count} pieces, and room for {limits.across}."
    }
    :long_on_short(index, support) => {
      piece = job.pieces[index]
      "{piece.mark} is {meters(piece.length)} long, and rests on {meters(support)} at most, on trailer {trailer}."
    }
  }
}

pub fn of_step(step: Step, job: Job) -> Text {
  match step {
    :arrive(trailer) => "Trailer {trailer} backs in under the crane."
    :leave(trailer) => "Trailer {trailer} is empty, and pulls out."
    :find_buried(index) => "{named(index, job)} is next, but it's buried."
    :need_bay(index, trailer) => "{named(index, job)} is next, but there's no room for its trailer. Trailer {trailer} has to be emptied."
    :set_down(index) => "{named(index, job)} is in the way, and goes on the ground."
    :erect_from_trailer(index) => "{named(index, job)} goes straight up from its trailer."
    :erect_from_ground(index) => "{named(index, job)} is picked up again, and goes up."
    :skip(index) => "{named(index, job)} is next, but it isn't on any trailer."
  }
}

pub fn named(index: Size, job: Job) -> Text { "{job.pieces[index].mark} (lift {index + 1})" }

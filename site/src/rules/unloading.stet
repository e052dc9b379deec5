// Plays through the unloading of a job, as a list of what happens on site.
//
// The crane erects the pieces in lifting order. A trailer is called in when one of its pieces is
// due, and leaves as soon as it's empty. Whatever is in the way goes on the ground until its turn.
import ./job { Job }
import ./stacks { is_stack, stacks_of }
import ./steel { Piece }
import ./steps { Step }

part crane

spec fn taken_off(steps: [Step]) -> [Size] { steps.filter_map(step => step.takes_off()) }

spec fn erected(steps: [Step]) -> [Int] {
  steps.filter_map(step => step.erects()).map(index => Int(index))
}

spec fn loaded_before(pieces: [Piece], end: Int) -> [Int] {
  range_list(0, end).filter(index => pieces[index].place is not none)
}

// Whether each of these pieces comes off once, and after every piece in the layers above it.
spec fn clears_from_the_top(order: [Size], pieces: [Piece]) -> Bool {
  every at, lifted in order {
    lifted < pieces.size and not order[..at].has(lifted) and every other, piece in pieces {
      if piece.is_above(pieces[lifted]) { order[..at].has(other) }
    }
  }
}

pub fn play(job: Job) -> List<Step> {
  // A piece is lifted off its trailer only once the layers above it are cleared.
  claim clears_from_the_top(taken_off(result), job.pieces)

  // Every loaded piece is erected once, in lifting order, and nothing is left on a trailer.
  claim erected(result) == loaded_before(job.pieces, job.pieces.size)
  claim every index, piece in job.pieces {
    taken_off(result).has(index) == (piece.place is not none)
  }

  var crane = Crane(job.pieces)
  for index in 0..job.pieces.size {
    invariant crane.pieces == job.pieces
    invariant erected(crane.steps) == loaded_before(job.pieces, index)
    invariant every i in 0..index {
      if job.pieces[i].place is not none { crane.is_off[i] }
    }

    crane.take_turn(index, job.site.bays)
  }

  crane.steps
}

// Plays through the unloading of a job, as a list of what happens on site.
//
// The crane erects the pieces in lifting order. A trailer is called in when one of its pieces is
// due, and leaves as soon as it's empty. Whatever is in the way goes on the ground until its turn.
import ./job { Job }
import ./stacks { is_stack, stacks_of }
import ./steel { Bays, Piece, Place }
import ./steps { Step, is_on_ground, is_on_site }

part crane

spec fn taken_off(steps: [Step]) -> [Size] { steps.filter_map(step => step.takes_off()) }

spec fn erected(steps: [Step]) -> [Int] {
  steps.filter_map(step => step.erects()).map(index => Int(index))
}

spec fn loaded_before(pieces: [Piece], end: Int) -> [Int] {
  range_list(0, end).filter(index => pieces[index].place is not none)
}

// Whether each of these pieces comes off once, and after every piece in the layers above it.
spec fn clears_from_the_top(order: [Size], pieces: [Piece]) -> Bool {
  every at, lifted in order {
    lifted < pieces.size and not order[..at].has(lifted) and every other, piece in pieces {
      if piece.is_above(pieces[lifted]) { order[..at].has(other) }
    }
  }
}

spec fn bays_taken(steps: [Step]) -> Int {
  steps.count(step => step is :arrive(_)) - steps.count(step => step is :leave(_))
}

// Whether it's this piece's turn, after these steps.
spec fn is_due(index: Size, steps: [Step], pieces: [Piece]) -> Bool {
  index < pieces.size and erected(steps) == loaded_before(pieces, index)
}

// Whether a step found this piece in the way: over one that was due, or on a trailer that had to
// go.
spec fn finds_in_the_way(step: Step, piece: Piece, pieces: [Piece]) -> Bool {
  match step {
    :find_buried(due) => due < pieces.size and piece.is_above(pieces[due])
    :need_bay(_, trailer) => piece.is_on(trailer)
    else => false
  }
}

// Whether there's cause for a step that costs the crane extra lifts.
spec fn is_called_for(step: Step, earlier: [Step], pieces: [Piece]) -> Bool {
  opaque

  match step {
    :set_down(index) =>
      index < pieces.size and earlier.any(cause => finds_in_the_way(cause, pieces[index], pieces))
    :find_buried(due) => is_due(due, earlier, pieces)
    :need_bay(due, _) => is_due(due, earlier, pieces)
      and pieces[due].place is some(place)
      and not earlier.has(:arrive(place.trailer))
    else => true
  }
}

// Whether a step can be taken on site, after those that went before it.
spec fn can_follow(step: Step, earlier: [Step], pieces: [Piece], bays: Int) -> Bool {
  match step {
    :arrive(trailer) => bays_taken(earlier) < bays and not earlier.has(:arrive(trailer))
    :leave(trailer) => is_on_site(trailer, earlier) and every index, piece in pieces {
      if piece.is_on(trailer) { taken_off(earlier).has(index) }
    }
    :need_bay(_, trailer) => bays_taken(earlier) == bays and is_on_site(trailer, earlier)
    :set_down(index) | :erect_from_trailer(index) => not earlier.has(:set_down(index))
      and not earlier.has(:erect_from_ground(index))
      and pieces.get(index)?.place is some(place)
      and is_on_site(place.trailer, earlier)
    :erect_from_ground(index) => is_on_ground(index, earlier)
    :find_buried(index) => index < pieces.size and any other, piece in pieces {
      piece.is_above(pieces[index]) and not taken_off(earlier).has(other)
    }
    :skip(index) => pieces.get(index) is some(piece) and piece.place is none
  }
}

// Whether each of these steps can follow the ones before it, and is called for.
pub spec fn is_possible(steps: [Step], pieces: [Piece], bays: Int) -> Bool {
  opaque

  if steps.last() is some(step) {
    is_possible(steps[..steps.size - 1], pieces, bays)
      and can_follow(step, steps[..steps.size - 1], pieces, bays)
      and is_called_for(step, steps[..steps.size - 1], pieces)
  }
}

proof fn stays_possible(earlier: [Step], step: Step, pieces: [Piece], bays: Int) {
  require is_possible(earlier, pieces, bays) and can_follow(step, earlier, pieces, bays)
  require is_called_for(step, earlier, pieces)
  claim is_possible(earlier + [step], pieces, bays)
}

// What `is_possible` means for the bays and the ground, at any point in an unloading.
pub proof fn holds_throughout(steps: [Step], pieces: [Piece], bays: Bays, done: Size) {
  require is_possible(steps, pieces, bays) and done <= steps.size
  claim is_possible(steps[..done], pieces, bays)
  claim bays_taken(steps[..done]) <= bays
  claim if steps.get(done) is some(:erect_from_ground(index)) { is_on_ground(index, steps[..done]) }

  if steps.size > 0 {
    holds_throughout(steps[..steps.size - 1], pieces, bays, min(done, steps.size - 1))
  }
}

pub fn play(job: Job) -> List<Step> {
  // A piece is lifted off its trailer only once the layers above it are cleared.
  claim clears_from_the_top(taken_off(result), job.pieces)

  // Every loaded piece is erected once, in lifting order, and nothing is left on a trailer.
  claim erected(result) == loaded_before(job.pieces, job.pieces.size)
  claim every index, piece in job.pieces {
    taken_off(result).has(index) == (piece.place is not none)
  }

  // Every step can really be taken. So the bays never overflow, and a piece is only picked up from
  // the ground after it was set down. And it's only set down if it's over the piece that's due, or
  // if that piece's trailer needs its bay.
  claim is_possible(result, job.pieces, job.site.bays)

  var crane = Crane(job.pieces, job.site.bays)
  for index in 0..job.pieces.size {
    invariant crane.pieces == job.pieces and crane.bay_count == job.site.bays
    invariant erected(crane.steps) == loaded_before(job.pieces, index)
    invariant every i in 0..index {
      if job.pieces[i].place is not none { crane.is_off[i] }
    }

    crane.take_turn(index)
  }

  crane.steps
}

// Whether every piece is lifted before all those that it lies over.
pub spec fn has_nothing_buried(pieces: [Piece]) -> Bool {
  every upper, piece in pieces {
    every lower, other in pieces {
      if piece.is_above(other) { upper < lower }
    }
  }
}

// If the crane sets nothing down, each piece lies only over those that are lifted after it.
pub proof fn direct_lifts_bury_nothing(job: Job) {
  claim if play(job) returns steps and steps.all(step => step is not :set_down(_)) {
    every upper, piece in job.pieces {
      every lower, other in job.pieces {
        if piece.is_above(other) { upper < lower }
      }
    }
  }

  if play(job) returns steps and steps.all(step => step is not :set_down(_)) {
    goes_straight_up(steps, job.pieces, job.site.bays)
    is_in_lifting_order(job.pieces, job.pieces.size)
    prove every later, index in taken_off(steps) {
      every earlier in 0..later { taken_off(steps)[earlier] < index }
    }
  }
}

proof fn goes_straight_up(steps: [Step], pieces: [Piece], bays: Bays) {
  require is_possible(steps, pieces, bays) and steps.all(step => step is not :set_down(_))
  claim taken_off(steps) == steps.filter_map(step => step.erects())

  if steps.size > 0 { goes_straight_up(steps[..steps.size - 1], pieces, bays) }
}

proof fn is_in_lifting_order(pieces: [Piece], end: Size) {
  require end <= pieces.size
  claim every later, index in loaded_before(pieces, end) {
    index < end and every earlier in 0..later { loaded_before(pieces, end)[earlier] < index }
  }

  if end > 0 { is_in_lifting_order(pieces, end - 1) }
}

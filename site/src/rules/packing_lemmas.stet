// What the proof of `load_in_order` knows about its batches.
part of packing

// Whether a batch's pieces are in lifting order, and its trailer can carry them.
spec fn fits(batch: Batch, pieces: [Piece]) -> Bool {
  batch.pieces.all(
    index => index < pieces.size and pieces[index].length <= batch.trailer.max_length
  )
    and (every later in 0..batch.pieces.size {
      every earlier in 0..later { batch.pieces[earlier] < batch.pieces[later] }
    })
    and batch.weight == batch.pieces.sum(index => pieces[index].weight)
    and batch.weight <= batch.trailer.max_weight
}

// Whether no two batches share a trailer, and each is lifted before the next.
spec fn are_in_turn(batches: [Batch]) -> Bool {
  every later in 0..batches.size {
    every earlier in 0..later {
      batches[earlier].number != batches[later].number and every a in batches[earlier].pieces {
        every b in batches[later].pieces { a < b }
      }
    }
  }
}

// Whether a batch's pieces are still unloaded, and its trailer is still empty.
spec fn is_waiting(batch: Batch, pieces: [Piece]) -> Bool {
  batch.pieces.all(index => pieces[index].place is none)
    and not pieces.any(piece => piece.is_on(batch.number))
}

// A trailer that met those two limits still does, if it carries the same pieces.
proof fn still_meets_weight_and_length(now: Job, was: Job, number: Int) {
  require is_same_steel(now.pieces, was.pieces)
    and is_same_setup(now, was)
    and meets_weight_and_length(was, number)
  require every index, piece in now.pieces {
    piece.is_on(number) == was.pieces[index].is_on(number)
  }

  claim meets_weight_and_length(now, number)
}

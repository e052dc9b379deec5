// The order in which pieces can come off each trailer.
import ./steel { Piece }

// Returns the pieces on each trailer that has any, from the top down.
pub fn stacks_of(pieces: [Piece]) -> Map<Int, List<Size>> {
  claim every piece in pieces {
    if piece.place is some(place) { result.has(place.trailer) }
  }

  claim every trailer, stack in result { is_stack(stack, trailer, pieces) }

  var stacks = Map<Int, List<Size>>()
  for piece in pieces {
    if piece.place is some(place) and not stacks.has(place.trailer) {
      stacks[place.trailer] = stack_on(place.trailer, pieces)
    }
  }

  stacks
}

fn stack_on(trailer: Int, pieces: [Piece]) -> List<Size> {
  claim is_stack(result, trailer, pieces)

  var stack = List<Size>()
  for index, piece in pieces {
    if piece.is_on(trailer) { stack.push(index) }
  }

  stack.sort_with((a, b) => pieces[a].layer() > pieces[b].layer())
  stack
}

// Whether this lists just the pieces on a trailer, with no layer before one that's above it.
pub spec fn is_stack(stack: [Size], trailer: Int, pieces: [Piece]) -> Bool {
  stack.all(index => index < pieces.size and pieces[index].is_on(trailer))
    and (every index, piece in pieces {
      if piece.is_on(trailer) { stack.has(index) }
    })
    and every lower in 0..stack.size {
      every upper in 0..lower { pieces[stack[upper]].layer() >= pieces[stack[lower]].layer() }
    }
}

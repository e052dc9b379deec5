// Lays out a loaded trailer as it's seen from the side, where an overhang shows.
import ../rules/loads { Load }
import ../rules/steel { Piece }

// These are in the drawing's own units. The deck's middle is at `center`, and its top at `deck`.
pub const center = 185.0
pub const deck = 74.0
const widest = 260.0
const tallest = 70.0

// A rectangle, from its top left corner.
pub data Box { x: F64, y: F64, width: F64, height: F64 }

pub data Elevation { deck_width: F64, beams: List<(Size, Box)>, timbers: List<Box> }

// The pieces of one layer really lie side by side. Here they're fanned out, longest first, so that
// each one's length can be seen.
pub fn lay_out(load: Load, pieces: [Piece]) -> Elevation {
  lengths = load.layers.flat_map(layer => layer.map(index => pieces[index].length))
  scale = widest / F64(max(load.trailer.max_length, lengths.max() else 0))
  row = min(6.0, tallest / F64(max(1, lengths.size + load.layers.size)))

  var drawn = Elevation { deck_width: F64(load.trailer.max_length) * scale, beams: [], timbers: [] }
  var y = deck, support = drawn.deck_width
  for layer in load.layers {
    longest_first = layer.sorted_by(index => -pieces[index].length.units)
    widths = longest_first.map(index => F64(pieces[index].length) * scale)
    y -= row
    spread = min(support, widths.last() else 0.0) * 0.4
    for x in [center - spread, center + spread] {
      drawn.timbers.push(Box { x: x - 3.0, y, width: 6.0, height: row })
    }

    for at, width in widths {
      y -= row
      drawn.beams.push((longest_first[at], Box { x: center - width / 2.0, y, width, height: row }))
    }

    support = widths.last() else 0.0
  }

  drawn
}

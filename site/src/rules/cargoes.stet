// The loads that a search proposes, before they have numbered trailers.
import ./fleet { Kind }
import ./steel { Piece, Trailer }

// What's to go on one trailer, which has no number yet. `kind` is an index among the job's kinds.
// `layers` runs from the deck up, and has each piece's index in the lifting order.
pub data Cargo { kind: Size, layers: List<List<Size>> }

pub fn Cargo.first_lift(self) -> Size {
  @layers.flat_map(layer => layer).min() else panic("a cargo has a piece")
}

fn Cargo.fits(self, trailer: Trailer, pieces: [Piece]) -> Bool {
  indexes = @layers.flat_map(layer => layer)
  @layers.size <= trailer.max_layers
    and @layers.all(layer => layer.size <= trailer.across)
    and indexes.all(index => pieces[index].length <= trailer.max_length)
    and indexes.sum(index => pieces[index].weight) <= trailer.max_weight
}

// Moves each cargo that would need a new trailer to one that would stand empty, if it fits one.
// Special orders get the first pick.
pub fn use_spare_trailers(edit cargoes: List<Cargo>, kinds: [Kind], pieces: [Piece]) {
  var spare = kinds.map(kind => kind.empty)
  for cargo in cargoes { spare[cargo.kind] -= 1 }
  cargoes.sort_by(cargo => cargo.kind == fleet.usual)
  for edit cargo in cargoes {
    for at, kind in kinds {
      if spare[cargo.kind] >= 0 { break }
      if spare[at] <= 0 or not cargo.fits(kind.trailer, pieces) { continue }
      spare[cargo.kind] += 1
      spare[at] -= 1
      cargo.kind = at
    }
  }
}

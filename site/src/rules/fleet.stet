// The kinds of trailer that a plan can use. Trailers with the same limits are of one kind.
import ./job { Job }
import ./steel { Piece, Trailer }

// `empty` is how many the job has that carry nothing. `like` is the lowest number of any that it
// has, if one more would be a special order.
pub data Kind { trailer: Trailer, empty: Int, like: Int? }

// Where the usual kind comes among a job's kinds.
pub const usual = 0

// The usual kind is first, and the others follow by their lowest numbers. So the kind that's added
// for a piece is the first here that could carry it.
pub fn kinds_of(job: Job) -> List<Kind> {
  claim if job.trailers.is_empty() {
    every kind in result { kind.trailer == Trailer {} and kind.like is none }
  }

  claim every kind in result { kind.like is not none or kind.trailer == job.usual_trailer() }

  var kinds: List<Kind> = [Kind { trailer: job.usual_trailer(), empty: 0, like: none }]
  for number in job.trailer_numbers() {
    trailer = job.trailers[number]
    empty = if job.carries_steel(number) { 0 } else { 1 }
    if kinds.find_where(kind => kind.trailer == trailer) is some(at) {
      kinds[at].empty += empty
    } else {
      kinds.push(Kind { trailer, empty, like: number })
    }
  }

  kinds
}

// What's to go on one trailer, which has no number yet. `kind` is an index among the job's kinds.
// `layers` runs from the deck up, and has each piece's index in the lifting order.
pub data Cargo { kind: Size, layers: List<List<Size>> }

pub fn Cargo.first_lift(self) -> Size {
  @layers.flat_map(layer => layer).min() else panic("a cargo has a piece")
}

fn Cargo.fits(self, trailer: Trailer, pieces: [Piece]) -> Bool {
  indexes = @layers.flat_map(layer => layer)
  @layers.size <= trailer.max_layers
    and @layers.all(layer => layer.size <= trailer.across)
    and indexes.all(index => pieces[index].length <= trailer.max_length)
    and indexes.sum(index => pieces[index].weight) <= trailer.max_weight
}

// Moves each cargo that would need a new trailer to one that would stand empty, if it fits one.
// Special orders get the first pick.
pub fn use_spare_trailers(edit cargoes: List<Cargo>, kinds: [Kind], pieces: [Piece]) {
  var spare = kinds.map(kind => kind.empty)
  for cargo in cargoes { spare[cargo.kind] -= 1 }
  cargoes.sort_by(cargo => cargo.kind == usual)
  for edit cargo in cargoes {
    for at, kind in kinds {
      if spare[cargo.kind] >= 0 { break }
      if spare[at] <= 0 or not cargo.fits(kind.trailer, pieces) { continue }
      spare[cargo.kind] += 1
      spare[at] -= 1
      cargo.kind = at
    }
  }
}

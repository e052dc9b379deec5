// A job is the list of pieces, the trailers, and where each piece rides. Other files can only
// change one through the methods here, so the claims on the type hold wherever there's a Job.
import json { Json }
import ./marks { as_painted, is_taken }
import ./steel { Kg, Length, Piece, Place, Site, Trailer, Weight }

part loading
part listing

// The page replays the whole unloading after every change, and more pieces would make it crawl.
pub const max_pieces = 600

// The pieces are in lifting order, and the trailers are found by their numbers. A piece has one
// place or none, so it can't be on two trailers. `special_orders` has the numbers of the trailers
// that loading added for a piece that the usual kind couldn't carry.
pub type Job {
  pub name: Text,
  pub site: Site,
  pub readonly pieces: List<Piece>,
  pub readonly trailers: Map<Int, Trailer>,
  pub readonly special_orders: Set<Int> = Set(),
} where pieces.size <= max_pieces
  claim are_marks_distinct(@pieces), "two pieces have the same mark"
  claim every piece in @pieces {
    if piece.place is some(place) { @trailers.has(place.trailer) }
  },
    "a piece is on a trailer that isn't listed"
  claim every piece in @pieces {
    if piece.place is some(place) { is_supported(@pieces, place) }
  },
    "a piece is over an empty layer"

pub Job is Json

fn are_marks_distinct(pieces: [Piece]) -> Bool {
  for later in 0..pieces.size {
    for earlier in 0..later {
      if pieces[earlier].mark == pieces[later].mark { return false }
    }
  }

  true
}

fn is_occupied(pieces: [Piece], trailer: Int, layer: Int) -> Bool {
  pieces.any(piece => piece.is_on(trailer) and piece.layer() == layer)
}

// Whether a piece at this place would lie on the deck or on other steel.
fn is_supported(pieces: [Piece], place: Place) -> Bool {
  place.layer == 1 or (place.layer > 1 and is_occupied(pieces, place.trailer, place.layer - 1))
}

// The code shares the helpers in Job's claims, so here is what those claims come to without them.
pub proof fn is_well_formed(job: Job) {
  claim every later, piece in job.pieces {
    job.pieces[..later].all(other => other.mark != piece.mark)
  }

  claim every piece in job.pieces {
    if piece.place is some(place) {
      place.layer >= 1
        and (place.layer == 1
          or any other in job.pieces { other.place == Place { ..place, layer: place.layer - 1 } })
    }
  }
}

pub type Refusal = mark_taken(Text) | too_many_pieces | no_such_piece | no_such_place

pub fn Job.new(name: Str) -> Job { Job { name, site: Site {}, pieces: [], trailers: Map() } }

// Returns where the piece with this mark comes in the lifting order, counting from 0.
pub fn Job.find(self, mark: Str) -> Size? {
  claim (result is none) == @pieces.all(piece => piece.mark != mark)
  claim if result is some(index) { @pieces[index].mark == mark }

  @pieces.find_where(piece => piece.mark == mark)
}

pub fn Job.index_of(self, mark: Str) -> Size { @find(mark) else fail Refusal.no_such_piece }

pub fn Job.trailer_numbers(self) -> List<Int> { @trailers.keys().sorted() }

pub fn Job.carries_steel(self, trailer: Int) -> Bool { @pieces.any(piece => piece.is_on(trailer)) }

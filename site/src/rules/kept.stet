// The loads that planning leaves alone. A trailer is kept if it carries steel and only the unloaded
// pieces are being planned.
import ./job { Job, is_same_setup, is_same_steel }

// Which pieces are planned.
pub type Scope = whole_job | only_unloaded

// Returns the job with just the loads that are kept. A plan is made by loading the rest of it.
pub fn Scope.kept_of(self, start: Job) -> Job {
  claim is_same_steel(result.pieces, start.pieces) and is_same_setup(result, start)
  claim match self {
    :whole_job => result.pieces.all(piece => piece.place is none)
    :only_unloaded => identical(result, start)
  }

  var job = copy start
  if self == :whole_job { job.unload_all() }

  job
}

// Whether each piece that was loaded has its trailer and its layer still, and no other piece has
// joined one of those trailers.
pub spec fn keeps_its_loads(now: Job, was: Job) -> Bool {
  now.pieces.size == was.pieces.size and every index, piece in was.pieces {
    if piece.place is some(place) {
      now.pieces[index].place == place
    } else if now.pieces[index].place is some(place) {
      was.pieces.all(other => not other.is_on(place.trailer))
    }
  }
}

// A loaded trailer takes a bay from its first lift to its last.
pub type Stays { by_trailer: Map<Int, Stay> }
data Stay { first: Size, last: Size }

pub fn Stays.new(job: Job) -> Stays {
  var by_trailer = Map<Int, Stay>()
  for index, piece in job.pieces {
    place = piece.place else continue
    by_trailer.get_or_insert(place.trailer, Stay { first: index, last: index }).last = index
  }

  Stays { by_trailer }
}

// Returns the numbers of the trailers that take a bay when this piece is due, in order.
pub fn Stays.at(self, index: Size) -> List<Int> {
  var numbers = List<Int>()
  for number, stay in @by_trailer {
    if stay.first <= index <= stay.last { numbers.push(number) }
  }

  numbers.sorted()
}

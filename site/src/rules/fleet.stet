// What both kinds of loading know about a job's trailers: which pieces they could carry, and which
// may be added. Trailers with the same limits are of one kind.
import ./job { Job, has_only_special_orders }
import ./steel { Piece, Trailer }

// `empty` is how many the job has that carry nothing. `like` is the lowest number of any that it
// has, if one more would be a special order.
pub data Kind { trailer: Trailer, empty: Int, like: Int? }

// Where the usual kind comes among a job's kinds.
pub const usual = 0

// Whether the usual kind is first, and each of the others is like one of the job's trailers.
spec fn are_usual_then_copies(kinds: [Kind], job: Job) -> Bool {
  kinds.size > 0
    and kinds[0].like is none
    and kinds[0].trailer == job.usual_trailer()
    and every at in 1..kinds.size {
      kinds[at].like is some(like) and job.trailers.get(like) == kinds[at].trailer
    }
}

// Whether this trailer's kind is listed, and none up to there is like a higher-numbered trailer.
spec fn is_listed_in_turn(number: Int, kinds: [Kind], job: Job) -> Bool {
  any at, kind in kinds {
    kind.trailer == job.trailers[number] and every earlier in 0..=at {
      if kinds[earlier].like is some(like) { like <= number }
    }
  }
}

// The usual kind is first, and the others follow by their lowest numbers.
pub fn kinds_of(job: Job) -> List<Kind> {
  claim are_usual_then_copies(result, job)
  claim every number, _ in job.trailers { is_listed_in_turn(number, result, job) }

  var kinds: List<Kind> = [Kind { trailer: job.usual_trailer(), empty: 0, like: none }]
  numbers = job.trailer_numbers()
  loaded = Set.of(job.pieces.filter_map(piece => piece.place?.trailer))
  for done, number in numbers {
    invariant every earlier in numbers[..done] { is_listed_in_turn(earlier, kinds, job) }
    invariant every kind in kinds {
      if kind.like is some(like) { numbers[done..].all(later => like <= later) }
    }

    trailer = job.trailers[number]
    empty = if loaded.has(number) { 0 } else { 1 }
    if kinds.find_where(kind => kind.trailer == trailer) is some(at) {
      kinds[at].empty += empty
    } else {
      kinds.push(Kind { trailer, empty, like: number })
    }
  }

  kinds
}

// Returns which of a job's kinds is added for a piece that needs a new trailer.
pub fn kind_to_add(piece: Piece, kinds: [Kind]) -> Size? {
  kinds.find_where(kind => kind.trailer.could_carry(piece))
}

// It's the usual kind if that could carry the piece, and otherwise a special order that's like the
// lowest-numbered trailer that could. There's none only if none of the job's trailers could.
pub proof fn the_right_kind_is_added(piece: Piece, job: Job) {
  spec kinds = kinds_of(job)
  claim (kind_to_add(piece, kinds) is not none) == could_be_carried(piece, job)
  claim if kind_to_add(piece, kinds) is some(at) {
    is_light_and_short_enough(kinds[at].trailer, piece)
      and if kinds[at].like is some(like) {
        not is_light_and_short_enough(job.usual_trailer(), piece)
          and job.trailers.get(like) == kinds[at].trailer
          and every number, trailer in job.trailers {
            if is_light_and_short_enough(trailer, piece) { like <= number }
          }
      } else {
        kinds[at].trailer == job.usual_trailer()
      }
  }
}

// A trailer that was added for a piece that the usual kind couldn't carry, and the one it copies.
pub data SpecialOrder { number: Int, like: Int }

// Whether a job has its name, its site, its trailers' limits and its special orders as they were,
// with perhaps more trailers.
pub spec fn keeps_its_trailers(now: Job, was: Job) -> Bool {
  now.name == was.name and now.site == was.site and every number, trailer in was.trailers {
    now.trailers.get(number) == trailer
      and now.special_orders.has(number) == was.special_orders.has(number)
  }
}

// Whether "Add a trailer" would give the kind that it gave before, unless that had to be a special
// order's.
pub spec fn keeps_its_usual_kind(now: Job, was: Job) -> Bool {
  has_only_special_orders(was) or now.usual_trailer() == was.usual_trailer()
}

// Whether each trailer that was added is either the usual kind, or a special order that's in this
// list. A job that had no trailers has none to copy for a special order.
pub spec fn adds_usual_or_listed(now: Job, was: Job, orders: [SpecialOrder]) -> Bool {
  every number, trailer in now.trailers {
    was.trailers.has(number)
      or if orders.any(order => order.number == number) {
        now.special_orders.has(number) and not was.trailers.is_empty()
      } else {
        not now.special_orders.has(number) and trailer == was.usual_trailer()
      }
  }
}

pub proof fn usual_kind_stays(now: Job, was: Job, orders: [SpecialOrder]) {
  require keeps_its_trailers(now, was) and adds_usual_or_listed(now, was, orders)
  claim keeps_its_usual_kind(now, was)
}

spec fn is_light_and_short_enough(trailer: Trailer, piece: Piece) -> Bool {
  piece.weight <= trailer.max_weight and piece.length <= trailer.max_length
}

// Whether one of a job's trailers could carry a piece alone. A job with none has the usual kind.
pub spec fn could_be_carried(piece: Piece, job: Job) -> Bool {
  if job.trailers.is_empty() { return is_light_and_short_enough(Trailer {}, piece) }
  any _, trailer in job.trailers { is_light_and_short_enough(trailer, piece) }
}

pub fn has_trailer_for(job: Job, piece: Piece) -> Bool {
  claim result == could_be_carried(piece, job)

  if job.trailers.is_empty() { return Trailer {}.could_carry(piece) }
  job.trailers.any((_, trailer) => trailer.could_carry(piece))
}

// Finds pairs of loaded pieces that would be better off in each other's places.
import ./faults { Fault }
import ./job { Job, is_same_setup }
import ./score { Score }
import ./steel { Piece }
import ./steps { Step }
import ./unloading

// A piece is tried against all those on its own trailer, and against those on other trailers that
// are lifted within this many turns of it. One from further off would only be in the way.
const reach = 24

// `after` is the score that the job would have.
pub data Exchange { first: Size, second: Size, after: Score }

// Whether a trailer's load meets its weight and length limits, whatever its layers are like. This
// stays apart from the check that the code makes, so that one slip can't change both.
pub spec fn meets_weight_and_length(job: Job, number: Int) -> Bool {
  would_meet_weight_and_length(job, number, job.pieces)
}

// Whether one of the job's trailers would meet those two limits, were the pieces loaded like this.
spec fn would_meet_weight_and_length(job: Job, number: Int, pieces: [Piece]) -> Bool {
  job.trailers.get(number) is some(trailer)
    and pieces.filter(piece => piece.is_on(number)).sum(piece => piece.weight) <= trailer.max_weight
    and every piece in pieces {
      if piece.is_on(number) { piece.length <= trailer.max_length }
    }
}

// The same pieces, with two of them in each other's places.
spec fn traded(pieces: [Piece], first: Size, second: Size) -> [Piece] {
  pieces
    .with_item_at(first, Piece { ..pieces[first], place: pieces[second].place })
    .with_item_at(second, Piece { ..pieces[second], place: pieces[first].place })
}

// Returns the job with two pieces exchanged, unless either trailer would then be over its weight or
// length limit. Every suggestion is both found and made through this.
pub fn exchanged(job: Job, first: Size, second: Size) -> Job? {
  require first < job.pieces.size and second < job.pieces.size

  // The two pieces trade places, and nothing else changes.
  claim if result is some(after) {
    after.pieces == traded(job.pieces, first, second) and is_same_setup(after, job)
  }

  // Every exchange of two loaded pieces that keeps to those limits is accepted, and no other is.
  claim (result is not none) == every index in [first, second] {
    job.pieces[index].place is some(place)
      and would_meet_weight_and_length(job, place.trailer, traded(job.pieces, first, second))
  }

  claim if result is some(after) {
    every index in [first, second] {
      after.pieces[index].place is some(place) and meets_weight_and_length(after, place.trailer)
    }
  }

  // No trailer is ever put over either limit, whether or not it's one of the two.
  claim if result is some(after) {
    every number, _ in job.trailers {
      if meets_weight_and_length(job, number) { meets_weight_and_length(after, number) }
    }
  }

  (one, other) = (try job.pieces[first].place, try job.pieces[second].place)
  var after = copy job
  after.exchange(first, second)
  if not faults.is_within_weight_and_length(after, one.trailer) { return none }
  if not faults.is_within_weight_and_length(after, other.trailer) { return none }
  after
}

// Whether a change has taken ground space neither over the site's room, nor further over it.
pub spec fn keeps_to_the_ground(now: Job, was: Job) -> Bool {
  needed = score.of_job(now).peak_ground
  needed <= was.site.ground or needed <= score.of_job(was).peak_ground
}

// Whether an exchange keeps to the limits and the ground, gives the score that it says, and is an
// improvement.
spec fn is_sound(exchange: Exchange, job: Job) -> Bool {
  exchange.first < job.pieces.size
    and exchange.second < job.pieces.size
    and exchanged(job, exchange.first, exchange.second) is some(after)
    and keeps_to_the_ground(after, job)
    and exchange.after == score.of_job(after)
    and exchange.after < score.of_job(job)
}

// Whether two pieces are a pair to try. The 24 is README.md's, and not `reach`, which it checks.
spec fn is_candidate(job: Job, first: Size, second: Size) -> Bool {
  job.pieces[first].place is some(one)
    and job.pieces[second].place is some(other)
    and one != other
    and (one.trailer == other.trailer or first - 24 <= second <= first + 24)
}

// Whether a piece has no exchange with this candidate that keeps to the limits and the ground, and
// would beat a score.
spec fn cannot_beat(to_beat: Score, job: Job, first: Size, second: Size) -> Bool {
  if is_candidate(job, first, second) and exchanged(job, first, second) is some(after) {
    not (keeps_to_the_ground(after, job) and score.of_job(after) < to_beat)
  }
}

// Returns the exchange that helps most, among those that move this piece and keep to the ground.
pub fn best_for(job: Job, first: Size) -> Exchange? {
  require first < job.pieces.size
  claim if result is some(found) { is_sound(found, job) }
  claim if result is some(found) {
    found.first == first and is_candidate(job, first, found.second)
  }

  // No candidate does better, and if nothing is found then none helps.
  claim every second in 0..job.pieces.size {
    cannot_beat(result?.after else score.of_job(job), job, first, second)
  }

  place = try job.pieces[first].place
  var best: Exchange? = none, to_beat = score.of_job(job)
  most_ground = max(job.site.ground, to_beat.peak_ground)
  for second, piece in job.pieces {
    invariant if best is some(found) {
      is_sound(found, job)
        and to_beat == found.after
        and found.first == first
        and is_candidate(job, first, found.second)
    } else {
      to_beat == score.of_job(job)
    }

    invariant every tried in 0..second { cannot_beat(to_beat, job, first, tried) }

    if piece.place == place { continue }
    if not piece.is_on(place.trailer) and (Int(second) - first).abs() > reach { continue }
    after = score.of_job(exchanged(job, first, second) else continue)
    if after.peak_ground > most_ground { continue }
    if after < to_beat { (best, to_beat) = (Exchange { first, second, after }, after) }
  }

  best
}

spec fn is_troubled(trailer: Int, job: Job, found: [Fault], steps: [Step]) -> Bool {
  found.any(fault => fault.trailer(job) == trailer)
    or steps.any(
      step => step is :need_bay(_, _)
        or step is :set_down(index) and job.pieces[index].is_on(trailer)
    )
}

// Returns the pieces worth trying, which are those on a trailer where something is wrong.
pub fn suspects(job: Job) -> List<Size> {
  claim every index, piece in job.pieces {
    result.has(index)
      == (piece.place is some(place)
        and is_troubled(place.trailer, job, faults.find_all(job), unloading.play(job)))
  }

  found = faults.find_all(job)
  var troubled = Set.of(found.map(fault => fault.trailer(job)))
  steps = unloading.play(job)
  for at, step in steps {
    invariant every number, _ in job.trailers {
      troubled.has(number) == is_troubled(number, job, found, steps[..at])
    }

    // Any trailer may be to blame for a shortage of bays.
    if step is :need_bay(_, _) { troubled = Set.of(job.trailers.keys()) }
    if step is :set_down(index) and job.pieces[index].place is some(place) {
      troubled.add(place.trailer)
    }
  }

  prove steps[..steps.size] == steps
  prove every number, _ in job.trailers {
    troubled.has(number) == is_troubled(number, job, found, steps)
  }

  var indexes = List<Size>()
  for index, piece in job.pieces {
    invariant every other: Size {
      indexes.has(other)
        == (other < index
          and job.pieces[other].place is some(place)
          and troubled.has(place.trailer))
    }

    if piece.place is some(place) and troubled.has(place.trailer) { indexes.push(index) }
  }

  indexes
}

// Returns the best few of these, with no piece named twice.
pub fn shortlist(found: [Exchange], count: Size) -> List<Exchange> {
  claim every exchange in result { found.has(exchange) }
  claim result.size <= count and result.is_empty() == (found.is_empty() or count == 0)

  var chosen = List<Exchange>(), named = List<Size>()
  for exchange in found.sorted_by(exchange => exchange.after) {
    if chosen.size == count or named.has(exchange.first) or named.has(exchange.second) { continue }
    chosen.push(exchange)
    named.extend([exchange.first, exchange.second])
  }

  chosen
}

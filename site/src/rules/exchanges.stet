// Finds pairs of loaded pieces that would be better off in each other's places.
import ./faults
import ./job { Job }
import ./score { Score }
import ./unloading

// A piece is tried against all those on its own trailer, and against those on other trailers that
// are lifted within this many turns of it. One from further off would only be in the way.
const reach = 24

// `after` is the score that the job would have.
pub data Exchange { first: Size, second: Size, after: Score }

// Whether a trailer's load meets both of its limits. This is kept apart from the check that the
// code makes, so that one slip can't change both.
pub spec fn is_legal(job: Job, number: Int) -> Bool {
  job.trailers.get(number) is some(trailer)
    and job.pieces.filter(piece => piece.is_on(number)).sum(piece => piece.weight)
      <= trailer.max_weight
    and every piece in job.pieces {
      if piece.is_on(number) { piece.length <= trailer.max_length }
    }
}

// Returns the job with two pieces exchanged, unless either trailer would then be over a limit.
// Every suggestion is both found and made through this.
pub fn exchanged(job: Job, first: Size, second: Size) -> Job? {
  require first < job.pieces.size and second < job.pieces.size
  claim if result is some(after) {
    every index in [first, second] {
      after.pieces[index].place is some(place) and is_legal(after, place.trailer)
    }
  }

  // No trailer is ever put over a limit, whether or not it's one of the two.
  claim if result is some(after) {
    every number, _ in job.trailers {
      if is_legal(job, number) { is_legal(after, number) }
    }
  }

  (one, other) = (try job.pieces[first].place, try job.pieces[second].place)
  var after = copy job
  after.exchange(first, second)
  if not faults.is_within_limits(after, one.trailer) { return none }
  if not faults.is_within_limits(after, other.trailer) { return none }
  after
}

// Whether an exchange keeps to the limits, gives the score that it says, and is an improvement.
spec fn is_sound(exchange: Exchange, job: Job) -> Bool {
  exchange.first < job.pieces.size
    and exchange.second < job.pieces.size
    and exchanged(job, exchange.first, exchange.second) is some(after)
    and exchange.after == score.of_job(after)
    and exchange.after < score.of_job(job)
}

// Returns the exchange that helps most, among those that move this piece.
pub fn best_for(job: Job, first: Size) -> Exchange? {
  require first < job.pieces.size
  claim if result is some(found) { is_sound(found, job) }

  place = try job.pieces[first].place
  var best: Exchange? = none, to_beat = score.of_job(job)
  for second, piece in job.pieces {
    invariant if best is some(found) {
      is_sound(found, job) and to_beat == found.after
    } else {
      to_beat == score.of_job(job)
    }

    if piece.place == place { continue }
    if not piece.is_on(place.trailer) and (Int(second) - first).abs() > reach { continue }
    after = score.of_job(exchanged(job, first, second) else continue)
    if after < to_beat { (best, to_beat) = (Exchange { first, second, after }, after) }
  }

  best
}

// Returns the pieces worth trying, which are those on a trailer where something is wrong.
pub fn suspects(job: Job) -> List<Size> {
  found = faults.find_all(job)
  var troubled = Set.of(found.map(fault => fault.trailer(job)))
  for step in unloading.play(job) {
    // Any trailer may be to blame for a shortage of bays.
    if step is :need_bay(_, _) { troubled = Set.of(job.trailers.keys()) }
    if step is :set_down(index) and job.pieces[index].place is some(place) {
      troubled.add(place.trailer)
    }
  }

  var indexes = List<Size>()
  for index, piece in job.pieces {
    if piece.place is some(place) and troubled.has(place.trailer) { indexes.push(index) }
  }

  indexes
}

// Returns the best few of these, with no piece named twice.
pub fn shortlist(found: [Exchange], count: Size) -> List<Exchange> {
  claim every exchange in result { found.has(exchange) }

  var chosen = List<Exchange>(), named = List<Size>()
  for exchange in found.sorted_by(exchange => exchange.after) {
    if chosen.size == count or named.has(exchange.first) or named.has(exchange.second) { continue }
    chosen.push(exchange)
    named.extend([exchange.first, exchange.second])
  }

  chosen
}

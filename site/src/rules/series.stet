// Exchanges that are made one after another, for "Make all that help".
import ./exchanges { meets_weight_and_length, keeps_to_the_ground }
import ./job { Job, is_same_setup, is_same_steel }
import ./score

// Whether a job has been reloaded without harm: no steel is lost or taken off, a trailer that has
// gained, lost or moved a piece meets its weight and length limits, and no other has been put over
// one of those.
pub spec fn is_safely_reloaded(now: Job, was: Job) -> Bool {
  is_same_steel(now.pieces, was.pieces)
    and is_same_setup(now, was)
    and (every index, piece in now.pieces {
      (piece.place is none) == (was.pieces[index].place is none)
    })
    and every number, _ in was.trailers {
      meets_weight_and_length(now, number)
        or not meets_weight_and_length(was, number) and is_untouched(number, now, was)
    }
}

spec fn is_untouched(trailer: Int, now: Job, was: Job) -> Bool {
  every index, piece in now.pieces {
    if piece.is_on(trailer) or was.pieces[index].is_on(trailer) { piece == was.pieces[index] }
  }
}

// `job` is what `start` has become after `count` exchanges. Other files can only read these, so the
// claims hold however many are made, and in whatever order.
pub type Series { pub readonly start: Job, pub readonly job: Job, pub readonly count: Int }
  claim is_safely_reloaded(@job, @start)
  claim keeps_to_the_ground(@job, @start)
  claim if @count == 0 {
    @job == @start
  } else {
    @count > 0 and score.of_job(@job) < score.of_job(@start)
  }

pub fn Series.new(start: Job) -> Series {
  claim identical(result.start, start) and result.count == 0

  Series { start, job: start, count: 0 }
}

// Makes the exchange that helps this piece most, if any does.
pub fn Series.improve(edit self, index: Size) {
  require index < @job.pieces.size
  claim identical(@start, old @start)
  claim if exchanges.best_for(old @job, index) is some(best) {
    exchanges.exchanged(old @job, index, best.second) == @job and @count == old @count + 1
  } else {
    identical(self, old self)
  }

  best = exchanges.best_for(@job, index) else return
  @job = exchanges.exchanged(@job, best.first, best.second) else panic("a suggestion is allowed")
  @count += 1
}

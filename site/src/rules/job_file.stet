// Reads a job from a file, which someone may have edited, by the same rules as what's typed.
import json { Json, RawJson }
import ./entry { Mistake }
import ./job { Job, max_pieces }
import ./marks
import ./steel { Piece }

// Whether this is the file's piece, with its mark as it would be had someone typed it.
spec fn is_as_typed(piece: Piece, written: Piece) -> Bool {
  entry.mark(written.mark) returns mark and piece == Piece { ..written, mark }
}

pub fn read(text: Str) -> Job {
  claim if succeeds {
    every number, _ in result.trailers { number >= 1 }
  }

  claim if succeeds {
    every piece in result.pieces { marks.is_mark(piece.mark) }
  }

  // Only the spelling of its marks and its name can differ from the file's.
  claim if succeeds {
    json.decode_strict<Job>(text) returns written
      and result.site == written.site
      and result.trailers == written.trailers
      and result.special_orders == written.special_orders
      and result.pieces.size == written.pieces.size
      and every index, piece in result.pieces { is_as_typed(piece, written.pieces[index]) }
  }

  // A name that was skipped could be a misspelled limit, which would then get its default.
  written = json.decode_strict<Job>(text) catch error {
    fail Mistake {
      message: "That file isn't a job, or it has been damaged ({reason(text, error)}).",
    }
  }

  if written.trailers.keys().first_where(number => number < 1) is some(number) {
    fail Mistake { message: "Trailers are numbered from 1, and that file has a trailer {number}." }
  }

  for number in written.special_orders {
    if not written.trailers.has(number) {
      fail Mistake { message: "That file has no trailer {number}, but calls it a special order." }
    }
  }

  var job = copy written
  job.name = entry.job_name(written.name)
  for index, piece in written.pieces {
    invariant every later in index..job.pieces.size { job.pieces[later] == written.pieces[later] }

    found = entry.problem_in(() => if entry.mark(piece.mark) != piece.mark { job.respell(index) })
    if found is some(problem) {
      fail Mistake { message: "Lift {index + 1} in that file: {problem}" }
    }
  }

  job
}

data Listed is Json { pieces: List<RawJson> }

// Job's limit on its pieces is the one rule that has no message of its own.
fn reason(text: Str, error: json.Error) -> Text {
  if json.try_decode<Listed>(text) is some(listed) and listed.pieces.size > max_pieces {
    return "a job can have at most {max_pieces} pieces"
  }

  "{error}"
}

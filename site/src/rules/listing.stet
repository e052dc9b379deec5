// Keeping a job's lists of pieces and trailers.
part of job

// The new piece is unloaded, and is lifted last.
pub fn Job.add_piece(edit self, mark: Str, weight: Weight, length: Length) {
  claim succeeds == (old @find(mark) is none and old @pieces.size < max_pieces)
  claim if succeeds { @pieces == old @pieces + [Piece { mark, weight, length }] }
  claim if fails { identical(self, old self) }

  if @find(mark) is not none { fail Refusal.mark_taken(mark) }
  if @pieces.size == max_pieces { fail Refusal.too_many_pieces }
  @pieces.push(Piece { mark, weight, length })
}

// Returns the new trailer's number, which is the lowest that's free.
pub fn Job.add_trailer(edit self, trailer: Trailer) -> ignorable Int {
  claim not (old @trailers).has(result) and @trailers.get(result) == trailer
  claim @pieces == old @pieces

  var number = 1
  while @trailers.has(number) { number += 1 }
  @trailers[number] = trailer
  number
}

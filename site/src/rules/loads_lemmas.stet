// The steps that prove `weights_add_up`.
part of loads

// The first `count` trailers together carry the pieces that are on one of them.
proof fn first_trailers_add_up(job: Job, count: Size) {
  require count <= job.trailers.size

  spec numbers = job.trailers.keys()[..count]
  claim numbers.sum(number => weight_on(job, number))
    == job.pieces.sum(piece => if is_on_any(piece, numbers) { piece.weight } else { Kg(0) })

  if count > 0 {
    first_trailers_add_up(job, count - 1)
    one_more_trailer(job.pieces, numbers[..count - 1], numbers[count - 1])
    prove numbers == numbers[..count - 1] + [numbers[count - 1]]
  }
}

proof fn one_more_trailer(pieces: [Piece], numbers: [Int], next: Int) {
  require not numbers.has(next)
  claim pieces.sum(piece => if is_on_any(piece, numbers + [next]) { piece.weight } else { Kg(0) })
    == pieces.sum(piece => if is_on_any(piece, numbers) { piece.weight } else { Kg(0) })
      + pieces.sum(piece => if piece.is_on(next) { piece.weight } else { Kg(0) })
}

spec fn is_on_any(piece: Piece, numbers: [Int]) -> Bool {
  piece.place is some(place) and numbers.has(place.trailer)
}

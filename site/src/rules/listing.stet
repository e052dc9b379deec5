// Keeping a job's lists of pieces and trailers.
part of job

// The new piece is unloaded, and is lifted last.
pub fn Job.add_piece(edit self, mark: Str, weight: Weight, length: Length) {
  claim succeeds == (not is_taken(mark, old @pieces) and old @pieces.size < max_pieces)
  claim if succeeds { @pieces == old @pieces + [Piece { mark, weight, length }] }
  claim if fails { identical(self, old self) }
  claim is_same_setup(self, old self)

  var adder = PieceAdder(self)
  adder.add(mark, weight, length)
  self = take adder.job
}

// Adds pieces to a copy of a job. Finding the marks that are taken is slow, so for a long list this
// does it once, where `add_piece` would do it for each.
pub type PieceAdder { pub readonly job: Job, taken: Set<Text> }
  claim every piece in @job.pieces { @taken.has(piece.mark) }

// `new` makes this true, and `add` leaves it so. As a claim on the type, it would have every proof
// about a job assume that `as_painted` returns.
spec fn knows_what_is_taken(adder: PieceAdder) -> Bool {
  every mark: Text { adder.taken.has(mark) == is_taken(mark, adder.job.pieces) }
}

pub fn PieceAdder.new(job: Job) -> PieceAdder {
  claim identical(result.job, job) and knows_what_is_taken(result)

  PieceAdder { job, taken: marks.taken_by(job.pieces) }
}

pub fn PieceAdder.add(edit self, mark: Str, weight: Weight, length: Length) {
  claim succeeds == (not (old @taken).has(mark) and old @job.pieces.size < max_pieces)
  claim if knows_what_is_taken(old self) { knows_what_is_taken(self) }
  claim if succeeds {
    @job.pieces == old @job.pieces + [Piece { mark, weight, length }]
  }

  claim if fails { identical(self, old self) }
  claim is_same_setup(@job, old @job)

  if @taken.has(mark) { fail Refusal.mark_taken(mark) }
  if @job.pieces.size == max_pieces { fail Refusal.too_many_pieces }
  @job.pieces.push(Piece { mark, weight, length })
  marks.take_up(edit @taken, mark)
}

// Whether two jobs have the same name, site and trailers, leaving aside the one with this number.
spec fn is_same_but_for_trailer(number: Int, a: Job, b: Job) -> Bool {
  a.name == b.name and a.site == b.site and every other: Int {
    other == number
      or (a.trailers.get(other) == b.trailers.get(other)
        and a.special_orders.has(other) == b.special_orders.has(other))
  }
}

// Returns the new trailer's number, which is the lowest that's free.
pub fn Job.add_trailer(
  edit self,
  trailer: Trailer,
  is_special_order: Bool = false,
) -> ignorable Int {
  claim not (old @trailers).has(result) and @trailers.get(result) == trailer
  claim @special_orders.has(result) == is_special_order
  claim result >= 1 and every lower in 1..result { (old @trailers).has(lower) }
  claim @pieces == old @pieces and is_same_but_for_trailer(result, self, old self)

  var number = 1
  while @trailers.has(number) { number += 1 }
  @trailers[number] = trailer

  // Job has no claim that a special order's trailer is there, so a free number is cleared too.
  if is_special_order {
    @special_orders.add(number)
  } else {
    _ = @special_orders.swap_remove(number)
  }

  number
}

pub spec fn has_only_special_orders(job: Job) -> Bool {
  not job.trailers.is_empty() and every number, _ in job.trailers { job.special_orders.has(number) }
}

// Whether a trailer counts in the search for the highest number.
spec fn is_ordinary(number: Int, job: Job) -> Bool {
  not job.special_orders.has(number) or has_only_special_orders(job)
}

// The limits that a new trailer starts with, which are those of the one with the highest number.
// Special orders are passed over, unless the job has no others.
pub fn Job.usual_trailer(self) -> Trailer {
  claim if @trailers.is_empty() { result == Trailer {} }
  claim if not @trailers.is_empty() {
    any number, trailer in @trailers {
      result == trailer
        and is_ordinary(number, self)
        and every other, _ in @trailers { other <= number or not is_ordinary(other, self) }
    }
  }

  numbers = @trailers.keys()
  ordinary = numbers.filter(number => not @special_orders.has(number))
  last = ordinary.max() else numbers.max() else return Trailer {}
  @trailers[last]
}

// Corrects a piece's mark, weight and length, and leaves it where it is. It may always keep the
// mark that it has.
pub fn Job.change_piece(edit self, index: Size, mark: Str, weight: Weight, length: Length) {
  require index < @pieces.size
  claim succeeds
    == (mark == old @pieces[index].mark or not is_taken(mark, (old @pieces).without(index)))
  claim if fails { identical(self, old self) }
  claim is_same_setup(self, old self)
  claim if succeeds {
    @pieces[index] == Piece { mark, weight, length, place: old @pieces[index].place }
      and @pieces.without(index) == (old @pieces).without(index)
  }

  own = copy @pieces[index].mark
  if mark != own and marks.taken_by(@pieces.filter(other => other.mark != own)).has(mark) {
    fail Refusal.mark_taken(mark)
  }

  @pieces[index] = Piece { mark, weight, length, place: @pieces[index].place }
}

// Spells a piece's mark as it's painted, unless another is spelled so already. It's the same mark
// still, so this never makes two alike that weren't.
pub fn Job.respell(edit self, index: Size) {
  require index < @pieces.size
  spec mark = as_painted(old @pieces[index].mark)
  claim succeeds == every other, piece in old @pieces { other == index or piece.mark != mark }
  claim if fails { identical(self, old self) }
  claim is_same_setup(self, old self)
  claim if succeeds {
    @pieces == (old @pieces).with_item_at(index, Piece { ..old @pieces[index], mark })
  }

  painted = as_painted(@pieces[index].mark)
  if @find(painted) is some(other) and other != index { fail Refusal.mark_taken(painted) }
  @pieces[index].mark = painted
}

// Moves a piece to another turn in the lifting order. The others keep their order.
pub fn Job.reorder(edit self, from: Size, to: Size) {
  require from < @pieces.size and to < @pieces.size
  claim @pieces[to] == old @pieces[from] and @pieces.without(to) == (old @pieces).without(from)
  claim is_same_setup(self, old self)

  piece = @pieces.remove(from)
  @pieces.insert(to, piece)
}

// The others keep their order, their trailers and what they lie over.
pub fn Job.remove_piece(edit self, index: Size) {
  require index < @pieces.size
  claim @pieces.size == old @pieces.size - 1
  claim is_same_steel(@pieces, (old @pieces).without(index)) and is_same_setup(self, old self)
  claim are_others_undisturbed(@pieces, (old @pieces).without(index), none)

  @move(index, none) catch _ { panic("a piece can always be taken off") }
  @pieces.remove(index)
}

// The limits may be lowered under what the trailer carries, which is then flagged.
pub fn Job.change_trailer(edit self, number: Int, trailer: Trailer) {
  claim succeeds == (old @trailers).has(number)
  claim if fails { identical(self, old self) } else { @trailers.get(number) == trailer }
  claim @pieces == old @pieces and is_same_but_for_trailer(number, self, old self)
  claim identical(@special_orders, old @special_orders)

  if not @trailers.has(number) { fail Refusal.no_such_place }
  @trailers[number] = trailer
}

// What the trailer carried is left unloaded.
pub fn Job.remove_trailer(edit self, number: Int) {
  claim is_same_steel(@pieces, old @pieces) and not @trailers.has(number)
  claim not @special_orders.has(number)
  claim is_same_but_for_trailer(number, self, old self)
  claim every i in 0..@pieces.size {
    @pieces[i].place == if old @pieces[i].is_on(number) { none } else { old @pieces[i].place }
  }

  @pieces =
    @pieces.map(piece => if piece.is_on(number) { Piece { ..piece, place: none } } else { piece })
  _ = @special_orders.swap_remove(number)
  @trailers.retain((other, _) => other != number)
}

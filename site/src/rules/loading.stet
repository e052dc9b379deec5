// Putting pieces on trailers, and reading back what each trailer carries.
part of job

// Whether two lists have the same steel in the same lifting order, wherever it's loaded.
pub spec fn is_same_steel(a: [Piece], b: [Piece]) -> Bool {
  a.size == b.size and every i in 0..a.size { a[i] == Piece { ..b[i], place: a[i].place } }
}

// Whether two jobs are alike in all but their pieces.
pub spec fn is_same_setup(a: Job, b: Job) -> Bool {
  a.name == b.name
    and a.site == b.site
    and identical(a.trailers, b.trailers)
    and identical(a.special_orders, b.special_orders)
}

// Whether every piece but the one that was moved, if any, is on the trailer that it was on, over
// the same pieces.
spec fn are_others_undisturbed(now: [Piece], was: [Piece], moved: Int?) -> Bool {
  now.size == was.size and every i in 0..now.size {
    i == moved
      or now[i].place?.trailer == was[i].place?.trailer and every j in 0..now.size {
        j == moved or now[i].is_above(now[j]) == was[i].is_above(was[j])
      }
  }
}

// Puts a piece at this place, or takes it off its trailer if that's none. If that empties a layer,
// the layers above come down.
pub fn Job.move(edit self, index: Size, to: Place?) {
  require index < @pieces.size
  claim succeeds == if to is some(place) { old @has_place(place) } else { true }
  claim if fails { identical(self, old self) } else { @pieces[index].place?.trailer == to?.trailer }
  claim is_same_steel(@pieces, old @pieces) and is_same_setup(self, old self)
  claim are_others_undisturbed(@pieces, old @pieces, index)

  claim if succeeds and old @pieces[index].place is none {
    @pieces == (old @pieces).with_item_at(index, Piece { ..old @pieces[index], place: to })
  }

  // It goes above just the pieces that were in lower layers there, and under those in higher ones.
  claim if succeeds and to is some(place) {
    every other, was in old @pieces {
      if other != index and was.is_on(place.trailer) {
        @pieces[index].is_above(@pieces[other]) == (place.layer > was.layer())
          and @pieces[other].is_above(@pieces[index]) == (place.layer < was.layer())
      }
    }
  }

  if to is some(place) and not @has_place(place) { fail Refusal.no_such_place }
  from = replace(edit @pieces[index].place, to)
  if from is some(left) and not is_occupied(@pieces, left.trailer, left.layer) {
    @pieces = @pieces.map(piece => shifted(piece, left, -1))
  }
}

// Whether the job has this trailer, and the layer is its deck or lies on steel.
fn Job.has_place(self, place: Place) -> Bool {
  claim result
    == (@trailers.has(place.trailer)
      and (place.layer == 1
        or @pieces.any(piece => piece.is_on(place.trailer) and piece.layer() + 1 == place.layer)))

  @trailers.has(place.trailer) and is_supported(@pieces, place)
}

// Puts a piece on a trailer's deck, in a layer of its own under all that's there.
pub fn Job.move_under(edit self, index: Size, trailer: Int) {
  require index < @pieces.size
  claim succeeds == @trailers.has(trailer)
  claim if succeeds { @pieces[index].place == Place { trailer, layer: 1 } }
  claim if succeeds {
    every other, piece in @pieces {
      if other != index and piece.is_on(trailer) { piece.layer() > 1 }
    }
  }

  claim if fails { identical(self, old self) }
  claim is_same_steel(@pieces, old @pieces) and is_same_setup(self, old self)
  claim are_others_undisturbed(@pieces, old @pieces, index)

  if not @trailers.has(trailer) { fail Refusal.no_such_place }
  @move(index, none)
  @pieces = @pieces.map(piece => shifted(piece, Place { trailer, layer: 0 }, 1))
  @pieces[index].place = Place { trailer, layer: 1 }
}

// Returns the piece, raised by some layers if it's above this place.
fn shifted(piece: Piece, over: Place, layers: Int) -> Piece {
  if not piece.is_on(over.trailer) or piece.layer() <= over.layer { return piece }
  Piece { ..piece, place: Place { trailer: over.trailer, layer: piece.layer() + layers } }
}

pub fn Job.unload_all(edit self) {
  claim @pieces.all(piece => piece.place is none)
  claim is_same_steel(@pieces, old @pieces) and is_same_setup(self, old self)

  @pieces = @pieces.map(piece => Piece { ..piece, place: none })
}

// Two pieces trade places.
pub fn Job.exchange(edit self, first: Size, second: Size) {
  require first < @pieces.size and second < @pieces.size
  claim is_same_steel(@pieces, old @pieces) and is_same_setup(self, old self)
  claim @pieces[first].place == old @pieces[second].place
  claim @pieces[second].place == old @pieces[first].place
  claim every i in 0..@pieces.size { i == first or i == second or @pieces[i] == old @pieces[i] }

  (first_place, second_place) = (@pieces[first].place, @pieces[second].place)
  @pieces[first].place = second_place
  @pieces[second].place = first_place
}

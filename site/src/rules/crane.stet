// The crane's work, a turn at a time.
part of unloading

// `bays` has the trailers that are on site, in the order that they came, and `is_off` says which
// pieces have come off their trailers.
type Crane {
  pieces: [Piece],
  bay_count: Bays,
  stacks: Map<Int, List<Size>>,
  bays: List<Int> = [],
  steps: List<Step> = [],
  is_off: List<Bool>,
}
  claim every piece in @pieces {
    if piece.place is some(place) { @stacks.has(place.trailer) and place.layer >= 1 }
  }
  claim every trailer, stack in @stacks { is_stack(stack, trailer, @pieces) }
  claim @is_off.size == @pieces.size
  claim every index in 0..@pieces.size { @is_off[index] == taken_off(@steps).has(index) }
  claim every index in 0..@pieces.size {
    if @is_off[index] { @pieces[index].place is not none }
  }
  claim clears_from_the_top(taken_off(@steps), @pieces)
  claim is_possible(@steps, @pieces, @bay_count)
  // The bays hold just the trailers that have come and not left, and one that has left is empty.
  claim @bays.size == bays_taken(@steps) and @bays.size <= @bay_count
  claim every trailer: Int { @bays.has(trailer) == is_on_site(trailer, @steps) }
  claim every later in 0..@bays.size {
    every earlier in 0..later { @bays[earlier] != @bays[later] }
  }
  claim every trailer: Int {
    if @steps.has(:leave(trailer)) { @steps.has(:arrive(trailer)) }
  }
  claim every index, piece in @pieces {
    if piece.place is some(place) and @steps.has(:leave(place.trailer)) { @is_off[index] }
  }
  // A piece that's off its trailer went to the ground or to the stadium.
  claim every index in 0..@pieces.size {
    @is_off[index] == (@steps.has(:set_down(index)) or @steps.has(:erect_from_trailer(index)))
  }
  claim every index in 0..@pieces.size {
    if @steps.has(:erect_from_ground(index)) { @is_off[index] }
  }

fn Crane.new(pieces: [Piece], bay_count: Bays) -> Crane {
  proved require every piece in pieces {
    if piece.place is some(place) { place.layer >= 1 }
  }

  Crane { pieces, bay_count, stacks: stacks_of(pieces), is_off: List.filled(pieces.size, false) }
}

// Does all that it takes to erect the piece that's due.
fn Crane.take_turn(edit self, due: Size) {
  require due < @pieces.size
  proved require is_due(due, @steps, @pieces)
  proved require not @steps.has(:erect_from_trailer(due))
    and not @steps.has(:erect_from_ground(due))
  spec is_loaded = (old @pieces)[due].place is not none
  claim @pieces == old @pieces and @bay_count == old @bay_count and @is_off[due] == is_loaded
  claim every index in 0..@pieces.size {
    if old @is_off[index] { @is_off[index] }
  }

  claim erected(@steps)
    == if is_loaded { erected(old @steps) + [Int(due)] } else { erected(old @steps) }

  place = @pieces[due].place else return @note(:skip(due))
  if @is_off[due] { return @note(:erect_from_ground(due)) }
  if not @bays.has(place.trailer) { @call_in(place.trailer, due) }
  @uncover(due, place)
  @erect_from_trailer(due, place)
}

// Sets down whatever lies over the piece that's due.
fn Crane.uncover(edit self, due: Size, place: Place) {
  proved require due < @pieces.size and @pieces[due].place == place and @bays.has(place.trailer)
  proved require is_due(due, @steps, @pieces)
  claim @bays == old @bays and @bay_count == old @bay_count
  claim @pieces == old @pieces and erected(@steps) == erected(old @steps)
  claim every index, piece in @pieces {
    @is_off[index] == (old @is_off[index] or piece.is_above(@pieces[due]))
  }

  if @count_above(place.trailer, place.layer) == 0 { return }
  @note(:find_buried(due))
  @clear_above(place.trailer, place.layer)
}

// The trailer leaves if this was its last piece.
fn Crane.erect_from_trailer(edit self, due: Size, place: Place) {
  proved require due < @pieces.size and @pieces[due].place == place and @bays.has(place.trailer)
  proved require not @is_off[due] and every other, piece in @pieces {
    if piece.is_above(@pieces[due]) { @is_off[other] }
  }

  claim @is_off == (old @is_off).with_item_at(due, true)
  claim erected(@steps) == erected(old @steps) + [Int(due)]

  @take_off(due, :erect_from_trailer(due))
  prove erected(@steps) == erected(old @steps) + [Int(due)]
  if @count_above(place.trailer, 0) == 0 { @send_away(place.trailer) }
}

// Records a step that changes nothing on the trailers or in the bays.
fn Crane.note(edit self, step: Step) {
  proved require step is :skip(_) | :find_buried(_) | :need_bay(_, _) | :erect_from_ground(_)
  proved require can_follow(step, @steps, @pieces, @bay_count)
  proved require is_called_for(step, @steps, @pieces)

  proof stays_possible(@steps, step, @pieces, @bay_count)
  @steps.push(step)
  prove taken_off(@steps) == taken_off(old @steps)
}

// Every lift off a trailer is made here, and each caller has to prove that the way is clear.
fn Crane.take_off(edit self, index: Size, step: Step) {
  proved require step.takes_off() == index and index < @pieces.size
  proved require is_called_for(step, @steps, @pieces)
  proved require @pieces[index].place is some(place)
    and @bays.has(place.trailer)
    and not @is_off[index]
  proved require every other, piece in @pieces {
    if piece.is_above(@pieces[index]) { @is_off[other] }
  }

  proof stays_possible(@steps, step, @pieces, @bay_count)
  @steps.push(step)
  @is_off[index] = true
}

// How many pieces are left on a trailer above this layer.
fn Crane.count_above(self, trailer: Int, layer: Int) -> Size {
  claim (result == 0) == every index, piece in @pieces {
    if piece.is_on(trailer) and piece.layer() > layer { @is_off[index] }
  }

  @stacks[trailer].count(index => @pieces[index].layer() > layer and not @is_off[index])
}

// Sets down all that's left on a trailer above this layer, from the top down.
fn Crane.clear_above(edit self, trailer: Int, layer: Int) {
  proved require @bays.has(trailer)
  proved require @steps.last() is some(cause) and every piece in @pieces {
    if piece.is_on(trailer) and piece.layer() > layer { finds_in_the_way(cause, piece, @pieces) }
  }

  claim @bays == old @bays and @bay_count == old @bay_count
  claim @pieces == old @pieces and erected(@steps) == erected(old @steps)
  claim every index, piece in @pieces {
    @is_off[index] == (old @is_off[index] or piece.is_on(trailer) and piece.layer() > layer)
  }

  stack = copy @stacks[trailer]
  for at, index in stack {
    invariant @pieces == old @pieces and erected(@steps) == erected(old @steps)
    invariant every other, piece in @pieces {
      @is_off[other] == (old @is_off[other] or stack[..at].has(other) and piece.layer() > layer)
    }

    if @pieces[index].layer() > layer and not @is_off[index] { @take_off(index, :set_down(index)) }
  }
}

// Brings a trailer under the crane, for the piece that's due.
fn Crane.call_in(edit self, trailer: Int, due: Size) {
  require not @bays.has(trailer)
  proved require is_due(due, @steps, @pieces)
  proved require due < @pieces.size and @pieces[due].is_on(trailer) and not @is_off[due]
  claim @bays.has(trailer) and @bay_count == old @bay_count
  claim @pieces == old @pieces and erected(@steps) == erected(old @steps)
  claim every index, piece in @pieces {
    @is_off[index] == old @is_off[index] or @is_off[index] and not piece.is_on(trailer)
  }

  if @bays.size == @bay_count { @free_a_bay(due) }
  @back_in(trailer, due)
}

// Empties the trailer with the fewest pieces left, or the earliest to have come if they tie.
fn Crane.free_a_bay(edit self, due: Size) {
  proved require @bays.size == @bay_count and is_due(due, @steps, @pieces)
  proved require @pieces[due].place is some(place) and not @steps.has(:arrive(place.trailer))
  claim @bay_count == old @bay_count and @bays.size < @bay_count
  claim every trailer in @bays { (old @bays).has(trailer) }
  claim @pieces == old @pieces and erected(@steps) == erected(old @steps)
  claim every index, piece in @pieces {
    @is_off[index] == old @is_off[index]
      or @is_off[index] and piece.place is some(place) and (old @bays).has(place.trailer)
  }

  leaving = copy @bays.min_by(number => @count_above(number, 0)) else panic("a site has a bay")
  @note(:need_bay(due, leaving))
  @clear_above(leaving, 0)
  @send_away(leaving)
}

fn Crane.back_in(edit self, trailer: Int, due: Size) {
  proved require @bays.size < @bay_count and not @bays.has(trailer)
  proved require due < @pieces.size and @pieces[due].is_on(trailer) and not @is_off[due]
  claim erected(@steps) == erected(old @steps) and @bays.has(trailer)

  // Had the trailer come and gone, the piece that's due would be off it.
  prove not @steps.has(:arrive(trailer))
  proof stays_possible(@steps, :arrive(trailer), @pieces, @bay_count)
  @bays.push(trailer)
  @steps.push(:arrive(trailer))
}

fn Crane.send_away(edit self, trailer: Int) {
  proved require @bays.has(trailer)
  proved require every index, piece in @pieces {
    if piece.is_on(trailer) { @is_off[index] }
  }

  claim erected(@steps) == erected(old @steps) and @bays.size == old @bays.size - 1
  claim every other in @bays { (old @bays).has(other) }

  proof stays_possible(@steps, :leave(trailer), @pieces, @bay_count)
  @bays.retain(number => number != trailer)
  @steps.push(:leave(trailer))
  prove taken_off(@steps) == taken_off(old @steps)
}

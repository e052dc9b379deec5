// Guesses how much more a trailer will take, from the pieces that are to be loaded next.
import ./draft { Item, Pile }
import ./steel { Kg, Meters, Trailer }

// Guesses are counted in thousandths, of a piece or of a trailer.
pub const whole = 1000

// How many pieces ahead a search looks.
pub const horizon = 24

// `lengths` is sorted.
pub type Outlook { lengths: List<Meters>, weight: Kg }

pub fn Outlook.new(items: [Item]) -> Outlook {
  next = items[..min(items.size, horizon)]
  Outlook {
    lengths: next.map(item => Meters(item.piece.length)).sorted(),
    weight: next.sum(item => Kg(item.piece.weight)),
  }
}

// How many such pieces an empty trailer would take.
pub fn Outlook.room_on(self, trailer: Trailer) -> Int {
  if @lengths.is_empty() { return 0 }
  min(
    trailer.across * trailer.max_layers * @share_within(trailer.max_length),
    @count_weighing(trailer.max_weight),
  )
}

// What share of its trailer a pile has left for such pieces. One with short pieces on top has
// little, however low it is.
pub fn Outlook.room_over(self, pile: Pile, trailer: Trailer) -> Int {
  if @lengths.is_empty() { return 0 }
  by_weight = @count_weighing(trailer.max_weight - pile.weight)
  if by_weight < whole { return 0 }
  beside =
    (trailer.across - pile.on_top) * @share_within(min(pile.longest_beside, trailer.max_length))
  over = (trailer.max_layers - pile.height) * trailer.across
    * @share_within(min(pile.longest_over, trailer.max_length))
  full = min(trailer.across * trailer.max_layers * whole, @count_weighing(trailer.max_weight))
  min(beside + over, by_weight) * whole / full
}

fn Outlook.share_within(self, longest: Meters) -> Int {
  @lengths.partition_point(length => length <= longest) * whole / @lengths.size
}

fn Outlook.count_weighing(self, weight: Kg) -> Int {
  weight.units * @lengths.size * whole / @weight.units
}

// The places that a piece can be dropped in.
import ./job { Job }
import ./loads { Load }
import ./steel { Piece, Place }

pub type Slot = unloaded | on_top(Place) | in_layer(Place) | underneath(trailer: Int)

// Returns a trailer's slots from the top down. An empty one has only its deck.
pub fn of_load(load: Load) -> List<Slot> {
  trailer = load.number
  var slots: List<Slot> = [:on_top(Place { trailer, layer: load.layers.size + 1 })]
  for layer in reverse 1..=load.layers.size { slots.push(:in_layer(Place { trailer, layer })) }
  if not load.layers.is_empty() { slots.push(:underneath(trailer)) }
  slots
}

pub fn all(loads: [Load]) -> List<Slot> {
  var slots: List<Slot> = [:unloaded]
  for load in loads { slots.append(of_load(load)) }
  slots
}

pub fn holding(piece: Piece) -> Slot {
  if piece.place is some(place) { :in_layer(place) } else { :unloaded }
}

pub fn Slot.label(self) -> Text {
  match self {
    :unloaded => "Unloaded"
    :on_top(place) if place.layer == 1 => "Trailer {place.trailer}, on the deck"
    :on_top(place) => "Trailer {place.trailer}, new top layer"
    :in_layer(place) => "Trailer {place.trailer}, layer {place.layer}"
    :underneath(trailer) => "Trailer {trailer}, new bottom layer"
  }
}

pub fn Slot.pieces(self, job: Job) -> List<Size> {
  match self {
    :unloaded => loads.unloaded(job)
    :in_layer(place) => loads.pieces_at(job, place)
    :on_top(_) | :underneath(_) => []
  }
}

pub fn Slot.put(self, edit job: Job, index: Size) {
  match self {
    :unloaded => job.move(index, none)
    :on_top(place) | :in_layer(place) => job.move(index, place)
    :underneath(trailer) => job.move_under(index, trailer)
  }
}

// The things that can happen while a job is unloaded.

// A piece is given by its index in the lifting order, and a trailer by its number.
pub type Step =
  | arrive(trailer: Int)
  | leave(trailer: Int)
  // The piece is due, and has others over it.
  | find_buried(piece: Size)
  // The piece is due and every bay is taken, so this trailer has to be emptied.
  | need_bay(piece: Size, trailer: Int)
  | set_down(piece: Size)
  | erect_from_trailer(piece: Size)
  | erect_from_ground(piece: Size)
  // The piece is due, but isn't on any trailer.
  | skip(piece: Size)

// The piece that this step lifts off a trailer, if any.
pub fn Step.takes_off(self) -> Size? {
  match self {
    :set_down(piece) | :erect_from_trailer(piece) => piece
    else => none
  }
}

// The piece that this step puts in the stadium, if any.
pub fn Step.erects(self) -> Size? {
  match self {
    :erect_from_trailer(piece) | :erect_from_ground(piece) => piece
    else => none
  }
}

// Whether a trailer has come, and hasn't left, after these steps.
pub spec fn is_on_site(trailer: Int, steps: [Step]) -> Bool {
  steps.has(:arrive(trailer)) and not steps.has(:leave(trailer))
}

// Whether a piece has been set down, and hasn't been picked up, after these steps.
pub spec fn is_on_ground(piece: Size, steps: [Step]) -> Bool {
  steps.has(:set_down(piece)) and not steps.has(:erect_from_ground(piece))
}

// The piece that's on the hook during this step, if any.
pub fn Step.lifts(self) -> Size? {
  if self is :set_down(piece) { piece } else { @erects() }
}

// The number on a trailer's sheet, which counts the trailers as they're called in.
pub fn delivery_number(trailer: Int, steps: [Step]) -> Int? {
  claim (result is none) == not steps.has(:arrive(trailer))
  claim if result is some(number) {
    any at, step in steps {
      step == :arrive(trailer) and number == 1 + steps[..at].count(earlier => earlier is :arrive(_))
    }
  }

  at = try steps.find(:arrive(trailer))
  1 + steps[..at].count(step => step is :arrive(_))
}

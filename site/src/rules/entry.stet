// Reads what the foreman types. Anything that could be read in two ways is refused.
import unicode
import ./job { Refusal, max_pieces }
import ./marks { as_painted, is_mark }
import ./steel { Kg, Length, Meters, Piece, Room, Weight }

pub const longest_name = 80

// `message` is a sentence to show beside the form.
pub data Mistake { message: Text }

pub fn piece(mark_text: Str, weight_text: Str, length_text: Str) -> Piece {
  Piece {
    mark: mark(mark_text),
    weight: weight(weight_text, "The weight"),
    length: length(length_text, "The length"),
  }
}

pub fn mark(text: Str) -> Text {
  claim succeeds == is_mark(as_painted(text))
  claim if succeeds { result == as_painted(text) }

  painted = as_painted(text)
  if painted.is_empty() {
    fail Mistake { message: "Give the piece a mark, such as B-12." }
  }

  if painted.char_count() > marks.longest {
    fail Mistake { message: "A mark can have at most {marks.longest} characters." }
  }

  painted
}

pub fn job_name(text: Str) -> Text {
  name = unicode.trim(text)
  if name.char_count() > longest_name {
    fail Mistake { message: "A job's name can have at most {longest_name} characters." }
  }

  if name.is_empty() { "Untitled job" } else { name }
}

pub fn weight(text: Str, subject: Str) -> Weight {
  measure<Kg, Weight>(text, "kg", number => Weight.of(number))
    else fail out_of_range(subject, "0.01 to 500,000 kg", "1,840.5")
}

pub fn length(text: Str, subject: Str) -> Length {
  measure<Meters, Length>(text, "m", number => Length.of(number))
    else fail out_of_range(subject, "0.001 to 100 m", "11.5")
}

pub fn room(text: Str, subject: Str) -> Room {
  measure<Meters, Room>(text, "m", number => Room.of(number))
    else fail out_of_range(subject, "0 to 100,000 m", "11.5")
}

fn out_of_range(subject: Str, range: Str, example: Str) -> Mistake {
  Mistake { message: "{subject} has to be from {range}, written like {example}." }
}

// Reads a lift number, and returns it as an index among `count` pieces.
pub fn turn(text: Str, count: Size) -> Size {
  if text.trim().to_int() is some(number) and 1 <= number <= count { return number - 1 }
  fail Mistake { message: "The lift number has to be from 1 to {count}." }
}

// Reads a number that may have its unit and its thousands' commas. It's none if it has a comma
// elsewhere or too many decimals, so a weight of "1.840" or "18,40" isn't taken for another weight.
fn measure<T: Decimal, Valid: Owned>(text: Str, unit: Str, in_range: fn(T) -> Valid?) -> Valid? {
  lower = unicode.trim(text).lower_ascii()
  (whole, fraction) = unicode.trim(lower.strip_suffix(unit) else lower).cut('.')
  (digits, decimals) = (whole.replace(",", ""), fraction else "")
  if digits.is_empty() and decimals.is_empty() { return none }
  if not "{digits}{decimals}".bytes.all(byte => byte.is_digit()) { return none }
  if whole.has(',') and digits.to_int().map(number => number.with_commas()) != whole { return none }
  if decimals.size > T.places { return none }
  in_range(try T.read("0{digits}.{decimals.pad_end(T.places, fill: '0')}"))
}

// Does some work with what was typed, and returns a sentence about what went wrong, if anything
// did.
pub fn problem_in(work: fn() fails Mistake | Refusal) -> Text? {
  work() catch problem {
    return match problem {
      Mistake(mistake) => mistake.message
      Refusal(refusal) => explain(refusal)
    }
  }

  none
}

fn explain(refusal: Refusal) -> Text {
  match refusal {
    :mark_taken(taken) => "There's already a piece marked {taken}."
    :too_many_pieces => "A job can have at most {max_pieces} pieces. Start another for the rest."
    :no_such_piece => "That piece has been removed."
    :no_such_place => "That trailer or layer is no longer there."
  }
}

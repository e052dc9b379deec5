// The rules for marks, which are the names that are painted on the pieces.
import unicode
import ./steel { Piece }

pub const longest = 20

pub spec fn is_mark(text: Str) -> Bool { not text.is_empty() and text.char_count() <= 20 }

// Marks are painted in capitals, so "b1" and "B1" are the same piece. Nor can the shop tell two
// apart by their spacing, by their kind of hyphen, by a character that doesn't print, or by how an
// accent was typed.
pub fn as_painted(text: Str) -> Text {
  var seen = ""
  for char in text.chars {
    if not is_unprinted(char) {
      seen.push_char(if is_dash(char) { '-' } else { char })
    }
  }

  unicode.nfc(unicode.upper(unicode.nfd(unicode.words(seen).list().join(" "))))
}

fn is_unprinted(char: Char) -> Bool {
  unicode.is_default_ignorable(char) or (unicode.category(char) == :control and not char.is_space())
}

// The minus signs, the hyphen bullet and the swung dash, which Unicode files under other
// categories.
const other_dashes: List<Char> = [
  '\u{2d7}', '\u{2043}', '\u{2052}', '\u{2053}', '\u{207b}', '\u{208b}', '\u{2212}', '\u{2796}',
]

fn is_dash(char: Char) -> Bool {
  unicode.category(char) == :dash_punctuation or other_dashes.has(char)
}

// Whether one of these pieces has this mark already. A job that an older version stored may spell a
// mark otherwise than it's painted, and then both spellings are taken.
pub spec fn is_taken(mark: Str, pieces: [Piece]) -> Bool {
  any piece in pieces { piece.mark == mark or as_painted(piece.mark) == mark }
}

pub fn taken_by(pieces: [Piece]) -> Set<Text> {
  claim every mark: Text { result.has(mark) == is_taken(mark, pieces) }

  var taken = Set<Text>()
  for piece in pieces { take_up(edit taken, piece.mark) }
  taken
}

// Adds a mark to those that are taken, in both of its spellings.
pub fn take_up(edit taken: Set<Text>, mark: Str) {
  taken.add(mark)
  taken.add(as_painted(mark))
}

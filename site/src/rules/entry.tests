import ./figures

test "a piece is read as people write it" {
  expect piece(" b-12 ", "1,840.5 kg", "11.475m")
    == Piece { mark: "B-12", weight: 1840.5, length: 11.475 }
  expect length(".5", "It") == 0.5
}

test "a weight that's unclear or out of range is refused" {
  for text in [
    "", ".", "kg", "0", "-5", "-0.5", "1.840", "18,40", "0,500", "1e3", "2 t", "500000.01",
  ] {
    expect weight(text, "It") fails Mistake { .. }
  }
}

test "a length in millimeters isn't taken for meters" {
  for text in ["11500", "11,500", "11,5", "50 mm"] {
    expect length(text, "It") fails Mistake { .. }
  }
}

test "a site may have no room, but a blank doesn't say so" {
  expect room("0", "It") == 0
  for text in ["", ".", "m"] { expect room(text, "It") fails Mistake { .. } }
}

test "each kind of number is refused with its own range" {
  expect problem_in(() => _ = weight("0", "It"))
    == "It has to be from 0.01 to 500,000 kg, written like 1,840.5."
  expect problem_in(() => _ = length("0", "It"))
    == "It has to be from 0.001 to 100 m, written like 11.5."
  expect problem_in(() => _ = room("100,001", "It"))
    == "It has to be from 0 to 100,000 m, written like 11.5."
}

test "a mark can't be blank or very long" {
  for text in ["", "\u{a0} ", "B".repeat(21)] { expect mark(text) fails Mistake { .. } }
}

test "what the page writes reads back the same" (heavy: Weight, long: Length) {
  expect weight(figures.kg(heavy), "It") == heavy and length(figures.meters(long), "It") == long
}

fn painted(text: Str) -> Text? {
  some(mark(text)) catch _ { none }
}

test "text that would print the same is the same mark" (left: Text, right: Text) {
  (start, end) = (left.first_bytes(8), right.first_bytes(8))
  for gap in ["  ", "\t", "\n", "\u{a0}", "\u{2009}", " \u{200b} "] {
    expect painted("{start}{gap}{end}") == painted("{start} {end}")
  }

  for unseen in ["\u{ad}", "\u{200b}", "\u{200e}", "\u{202e}", "\u{2060}", "\u{feff}"] {
    expect painted("{start}{unseen}{end}") == painted("{start}{end}")
  }

  expect painted("{start}e\u{301}{end}") == painted("{start}É{end}")
}

fn chars_with(property: Str) -> List<Char> {
  var chars = List<Char>()
  for range in (unicode.property_ranges(property) else panic("it's one of Unicode's")).chunks(2) {
    for code in range[0]..=range[1] { chars.push(Char.of(code) else panic("it's a character")) }
  }

  chars
}

test "every hyphen, dash and minus sign is a plain hyphen, wherever it is" (
  left: Text,
  right: Text,
) {
  (start, end) = (left.first_bytes(8), right.first_bytes(8))
  for dash in chars_with("Dash") + ['\u{2d7}', '\u{2043}', '\u{2052}', '\u{2796}'] {
    expect painted("{start}{dash}{end}") == painted("{start}-{end}")
  }
}

test "every control character is dropped, unless it's spacing" (left: Text, right: Text) {
  (start, end) = (left.first_bytes(8), right.first_bytes(8))
  spacing = chars_with("White_Space")
  for control in chars_with("Cc") {
    gap = if spacing.has(control) { " " } else { "" }
    expect painted("{start}{control}{end}") == painted("{start}{gap}{end}")
  }
}

test "marks that would print differently stay apart" {
  for text in [
    "B1",
    "B 1",
    "B-1",
    "B.1",
    "B01",
    "B1'",
    "E1",
    "É1",
    "Б1",
    "\u{412}1",
    "梁1",
    "B+1",
    "B_1",
  ] {
    expect mark(text) == text
  }
}

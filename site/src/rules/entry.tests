import ./figures

test "a piece is read as people write it" {
  expect piece(" b-12 ", "1,840.5 kg", "11.475m")
    == Piece { mark: "B-12", weight: 1840.5, length: 11.475 }
  expect length(".5", "It") == 0.5
}

test "a weight that's unclear or out of range is refused" {
  for text in [
    "", ".", "kg", "0", "-5", "-0.5", "1.840", "18,40", "0,500", "1e3", "2 t", "500000.01",
  ] {
    expect weight(text, "It") fails Mistake { .. }
  }
}

test "a length in millimeters isn't taken for meters" {
  for text in ["11500", "11,500", "11,5", "50 mm"] {
    expect length(text, "It") fails Mistake { .. }
  }
}

test "a site may have no room, but a blank doesn't say so" {
  expect room("0", "It") == 0
  for text in ["", ".", "m"] { expect room(text, "It") fails Mistake { .. } }
}

test "a mark can't be blank or very long" {
  for text in ["", "\u{a0} ", "B".repeat(21)] { expect mark(text) fails Mistake { .. } }
}

test "what the page writes reads back the same" (heavy: Weight, long: Length) {
  expect weight(figures.kg(heavy), "It") == heavy and length(figures.meters(long), "It") == long
}

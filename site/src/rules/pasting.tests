import ./figures
import ./helpers { stacked }
import ./steel { Kg, Length, Piece, Weight }

fn problem_with(text: Str) -> Text? {
  var job = stacked(1, [])
  problem = entry.problem_in(() => add_pieces(edit job, text))
  expect job == stacked(1, [])
  problem
}

test "tabs, semicolons and commas all separate, and a heading is skipped" {
  for text in [
    "Mark\tWeight (kg)\tLength (m)\r\nc1\t1,840.5\t11.5\r\n\t\t\r\nC2\t90\t4\r\n",
    "c1; 1,840.5; 11.5\n\nC2;90;4",
    "c1,\"1,840.5\",11.5\nC2, 90 kg, 4 m",
  ] {
    var job = stacked(1, [])
    add_pieces(edit job, text)
    expect job.pieces[1..] == [
      Piece { mark: "C1", weight: 1840.5, length: 11.5 },
      Piece { mark: "C2", weight: 90, length: 4 },
    ]
  }
}

test "a bad line is named, and nothing is added" {
  expect problem_with("C1,90,4\n\nc1,90,4") == "Line 3: There's already a piece marked C1."
  expect problem_with("C1,1,840,11.5")
    == "Line 1: It needs a mark, a weight and a length, and nothing else."
  expect problem_with("C1,\"90,4") == "Line 1: A quotation mark is out of place."
  expect problem_with(" \n") == "There are no pieces here to add."
}

test "a list in another order or in other units is refused" {
  expect problem_with("Mark,Length,Weight\nC1,12,90") is not none
  expect problem_with("Mark,Weight (lb),Length (ft)\nC1,900,40") is not none
}

test "a weight with a comma isn't split to stand in for a missing length" {
  expect problem_with("C1, 900, 11\nC2, 1,050")
    == some("Line 2: 1,050 could be a weight alone. Put a space after the comma if it isn't.")
}

// What's after the comma is kept low, since only then could it pass for a length.
data Heavy { thousands: Int where 0 <= it <= 499, hundredths: Int where 1 <= it <= 12_000 }

test "a line with just a mark and a weight is refused, however it's separated" (heavy: Heavy) {
  weight = figures.plain(Kg.units(heavy.thousands * 100_000 + heavy.hundredths))
  for separator in [",", ", ", ";", "\t"] {
    for unit in ["", " kg"] {
      expect problem_with("C1{separator}{weight}{unit}") is not none
    }
  }
}

test "any piece can be pasted, with any separator" (weight: Weight, length: Length) {
  for separator in [", ", ";", "\t"] {
    var job = stacked(0, [])
    add_pieces(edit job, ["C1", weight.text(), length.text()].join(separator))
    expect job.pieces == [Piece { mark: "C1", weight, length }]
  }
}

test "a piece can't be listed twice under marks that look the same" {
  for twin in ["COL  1", "COL\u{a0}1", "COL 1\u{200b}"] {
    expect problem_with("COL 1\t900\t11\n{twin}\t900\t11")
      == "Line 2: There's already a piece marked COL 1."
  }

  expect problem_with("\u{200b}\t900\t11") == "Line 1: Give the piece a mark, such as B-12."
}

test "a mark is taken if it differs only in its kind of hyphen, or by a control character" {
  for dash in ["\u{2011}", "\u{2013}", "\u{2212}"] {
    expect problem_with("B-2, 1000, 6\nB{dash}2, 1000, 6")
      == "Line 2: There's already a piece marked B-2."
  }

  expect problem_with("C1, 1000, 6\nC1\u{1d}, 1000, 6")
    == "Line 2: There's already a piece marked C1."
  expect problem_with("\u{1d}, 1000, 6") == "Line 1: Give the piece a mark, such as B-12."
}

test "a hyphen is listed as a plain one, and still tells marks apart, as another alphabet does" {
  var job = stacked(2, [])
  add_pieces(edit job, "b\u{2011}2, 1000, 6\n\u{412}1, 1000, 6")
  expect job.pieces.map(piece => piece.mark) == ["B1", "B2", "B-2", "\u{412}1"]
}

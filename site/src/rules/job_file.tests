import ./example
import ./helpers { scattered, stacked }
import ./steel { Bays, Trailer }

// A file with a piece for each mark, and these trailers.
fn file_of(marks: [Str], trailers: [Int] = [1], name: Str = "Test") -> Text {
  pieces = marks.map(mark => `{"mark":` + json.encode(Text(mark)) + `,"weight":1,"length":1}`)
  numbers = trailers.map(number => "[{number},\{}]")
  `{"name":"`
    + name
    + `","site":{},"pieces":[`
    + pieces.join(",")
    + `],"trailers":[`
    + numbers.join(",")
    + "]}"
}

fn problem_with(text: Str) -> Text? { entry.problem_in(() => _ = read(text)) }

test "a mark that couldn't be typed is refused, and its piece is named" {
  for blank in ["", " \u{a0}"] {
    expect problem_with(file_of(["B1", blank]))
      == "Lift 2 in that file: Give the piece a mark, such as B-12."
  }

  expect problem_with(file_of(["B".repeat(20)])) is none
  expect problem_with(file_of(["B".repeat(21)]))
    == "Lift 1 in that file: A mark can have at most 20 characters."
}

test "marks that would be painted alike are refused" {
  expect problem_with(file_of(["a", "A"]))
    == "Lift 1 in that file: There's already a piece marked A."
  for marks in [["A", "a"], ["A", "A "], ["a", " a"], ["é", "É"]] {
    expect problem_with(file_of(marks)) is not none
  }
}

test "if neither of two such marks is spelled as it's painted, the later is named" {
  expect problem_with(file_of(["a", " a"]))
    == "Lift 2 in that file: There's already a piece marked A."
  expect problem_with(file_of(["a", "", " a"]))
    == "Lift 2 in that file: Give the piece a mark, such as B-12."
}

test "a mark is put in capitals, as it is when it's typed" {
  expect read(file_of([" b-1 ", "B-2"])).pieces.map(piece => piece.mark) == ["B-1", "B-2"]
}

test "a mark's hyphen becomes a plain one, and the file is refused if two marks then clash" {
  expect read(file_of(["B\u{2011}2"])).pieces[0].mark == "B-2"
  expect problem_with(file_of(["B-2", "B\u{2011}2"]))
    == "Lift 2 in that file: There's already a piece marked B-2."
  expect problem_with(file_of(["B\u{2011}2", "B-2"]))
    == "Lift 1 in that file: There's already a piece marked B-2."
}

test "trailers are numbered from 1, and may skip numbers" {
  expect problem_with(file_of([], trailers: [1, -3]))
    == "Trailers are numbered from 1, and that file has a trailer -3."
  expect problem_with(file_of([], trailers: [0])) is not none
  expect problem_with(file_of([], trailers: [1, 1])) is not none
  expect read(file_of([], trailers: [7, 1])).trailer_numbers() == [1, 7]
}

test "a job's name is read as it is when it's typed" {
  expect read(file_of([], name: " ")).name == "Untitled job"
  expect read(file_of([], name: " {"é".repeat(80)} ")).name == "é".repeat(80)
  expect problem_with(file_of([], name: "N".repeat(81)))
    == "A job's name can have at most 80 characters."
}

test "a saved job opens as it was" (seed: u32, bays: Bays) {
  for job in [scattered(seed, bays), example.north_stand] { expect read(json.encode(job)) == job }
}

test "whatever mark and name can be typed, their job's file opens as it was" (
  mark: Text,
  name: Text,
) {
  var job = stacked(0, [""])
  _ = entry.problem_in(() => job.add_piece(entry.mark(mark), 1, 1))
  _ = entry.problem_in(() => job.name = entry.job_name(name))
  expect read(json.encode(job)) == job
}

test "a misspelled weight limit isn't taken for the usual one" {
  var job = stacked(1, ["1"])
  job.change_trailer(1, Trailer { max_weight: 9000 })
  expect read(json.encode(job).replace("max_weight", "max_wieght")) fails Mistake { .. }
}

test "a file with a weight of nothing is refused with that reason" {
  problem = problem_with(json.encode(stacked(2, [])).replace("200.00", "0"))
  expect problem is some(message) and message.contains("must be over 0 and at most 500,000 kg")
}

test "a file is refused wherever a field's name is misspelled, and the name is given" {
  // Every other part is in quotes, and it's a name if a colon follows.
  parts = json.encode(stacked(2, ["1", ""])).split('"').list().map(part => Text(part))
  for at in 1..parts.size by 2 {
    if not parts[at + 1].starts_with(":") { continue }
    var misspelled = copy parts
    misspelled[at] += "x"
    expect problem_with(misspelled.join("\"")) is some(problem) and problem.contains(parts[at])
  }
}

test "each rule of a job that a file can break has its own reason" {
  saved = json.encode(stacked(2, ["1"]))
  for (good, bad, reason) in [
    ("100.00", "1.845", "at most 2 digits after the point"),
    ("10.000", "101", "at most 100 m"),
    (`"bays":2`, `"bays":5`, "from 1 to 4"),
    (`"across":3`, `"across":0`, "from 1 to 8"),
    (`"max_layers":5`, `"max_layers":0`, "from 1 to 12"),
    (`"max_layers":5`, `"max_layers":13`, "from 1 to 12"),
    ("30.000", "-1", "from 0 to 100,000 m"),
    (`"B2"`, `"B1"`, "two pieces have the same mark"),
    (`"trailer":1`, `"trailer":2`, "a piece is on a trailer that isn't listed"),
    (`"layer":1`, `"layer":2`, "a piece is over an empty layer"),
    (`"special_orders":[]`, `"special_orders":[2]`, "no trailer 2, but calls it a special order"),
  ] {
    expect problem_with(saved.replace(good, bad)) is some(problem) and problem.contains(reason)
  }

  marks = List.filled_by(601, index => "B{index}")
  expect problem_with(file_of(marks.map(mark => mark[..]))) is some(problem)
    and problem.contains("at most 600 pieces")
}

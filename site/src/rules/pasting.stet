// Reads a list of pieces that was copied from a spreadsheet or a CSV file.
import csv
import ./entry { Mistake }
import ./job { Job, PieceAdder, is_same_setup }

// Adds each line's piece to the end of the lifting order. If any line is wrong, none is added.
pub fn add_pieces(edit job: Job, text: Str) {
  claim if fails { identical(job, old job) } else { job.pieces.size > old job.pieces.size }
  claim job.pieces.starts_with(old job.pieces) and is_same_setup(job, old job)

  var adder = PieceAdder(job)
  separator = separator_of(text)
  for index, line in text.lines() {
    if line.is_blank() { continue }
    if entry.problem_in(() => add_line(edit adder, line, separator)) is some(problem) {
      fail Mistake { message: "Line {index + 1}: {problem}" }
    }
  }

  if adder.job.pieces.size == job.pieces.size {
    fail Mistake { message: "There are no pieces here to add." }
  }

  job = copy adder.job
}

// A weight may have a comma in it, so commas only separate the cells when nothing else does.
fn separator_of(text: Str) -> csv.Separator {
  if text.has('\t') { '\t' } else if text.has(';') { ';' } else { ',' }
}

fn add_line(edit adder: PieceAdder, line: Str, separator: csv.Separator) {
  rows = csv.rows(line, separator) catch _ {
    fail Mistake { message: "A quotation mark is out of place." }
  }

  cells = rows.flat_map(row => row)
  if cells.all(cell => cell.is_blank()) { return }
  [mark, weight, length] = cells
    else fail Mistake { message: "It needs a mark, a weight and a length, and nothing else." }
  if is_heading(weight, "weight", "kg") and is_heading(length, "length", "m") { return }
  piece = entry.piece(mark, weight, length)
  joined = "{weight},{length}".trim()
  if separator == ',' and entry.problem_in(() => _ = entry.weight(joined, "It")) is none {
    fail Mistake {
      message: "{joined} could be a weight alone. Put a space after the comma if it isn't.",
    }
  }

  adder.add(piece.mark, piece.weight, piece.length)
}

// A heading in another order or with other units isn't skipped, so that its list is refused.
fn is_heading(cell: Str, name: Str, unit: Str) -> Bool {
  ["{name}", "{name} {unit}", "{name} ({unit})", "{name} in {unit}"].has(cell.trim().lower_ascii())
}

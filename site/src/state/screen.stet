// Which part of the page is showing.
import ../rules/steel { Piece, Trailer }
import ./desk

pub table Stage | label: Str {
  pieces        | "List pieces"
  loading       | "Load trailers"
  unloading     | "Play unloading"
  sheets        | "Print sheets"
}

pub var stage = Stage.loading

pub fn show(next: Stage) { @stage = next }

// A form that's open in a dialog, with what it was opened for.
pub type Form = piece(Piece, lift: Int) | trailer(number: Int, Trailer) | site | paste | open_file

pub var form: Form? = none

pub fn edit_piece(mark: Str) {
  index = desk.job.find(mark) else return
  @form = :piece(desk.job.pieces[index], index + 1)
}

pub fn open_form(next: Form) { @form = next }

pub fn close_form() { @form = none }

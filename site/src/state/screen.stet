// Which part of the page is showing.

pub table Stage | label: Str {
  pieces        | "Pieces"
  loading       | "Loading"
}

pub var stage = Stage.loading

pub fn show(next: Stage) { @stage = next }

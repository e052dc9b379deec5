// What's wrong with each piece, to show beside it.
import ./faults { Fault }
import ./steps { Step }

pub table Flag  | label: Str {
  too_long      | "Too long"
  long_on_short | "Long on short"
  buried        | "Buried"
  set_down      | "Set down"
}

// Returns the flags of each of `count` pieces.
pub fn by_piece(count: Size, faults: [Fault], steps: [Step]) -> List<List<Flag>> {
  var flags = List.filled(count, List<Flag>())
  for fault in faults {
    if fault is :too_long(index) { flags[index].push(:too_long) }
    if fault is :long_on_short(index, _) { flags[index].push(:long_on_short) }
  }

  for step in steps {
    if step is :find_buried(index) { flags[index].push(:buried) }
    if step is :set_down(index) { flags[index].push(:set_down) }
  }

  flags
}

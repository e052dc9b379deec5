// What's wrong with each piece, to show beside it.
import ./faults { Fault }
import ./steps { Step }

pub table Flag  | label: Str      | meaning: Str {
  too_long      | "Too long"      | "It's longer than its trailer may carry."
  long_on_short | "Long on short" | "It's longer than every piece in the layer under it."
  buried        | "Buried"        | "Other pieces are still over it when its turn comes."
  set_down      | "Set down"      | "It's in the way, so it waits on the ground and is lifted twice."
}

// Returns the flags of each of `count` pieces.
pub fn by_piece(count: Size, faults: [Fault], steps: [Step]) -> List<List<Flag>> {
  var flags = List.filled(count, List<Flag>())
  for fault in faults {
    if fault is :too_long(index) { flags[index].push(:too_long) }
    if fault is :long_on_short(index, _) { flags[index].push(:long_on_short) }
  }

  for step in steps {
    if step is :find_buried(index) { flags[index].push(:buried) }
    if step is :set_down(index) { flags[index].push(:set_down) }
  }

  flags
}

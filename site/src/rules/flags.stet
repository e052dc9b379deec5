// What's wrong with each piece, to show beside it.
import ./faults { Fault }
import ./steps { Step }

pub table Flag  | label: Str      | meaning: Str {
  too_long      | "Too long"      | "It's longer than its trailer may carry."
  long_on_short | "Long on short" | "It's longer than every piece in the layer under it."
  buried        | "Buried"        | "Other pieces are still over it when its turn comes."
  set_down      | "Set down"      | "It's in the way, so it waits on the ground and is lifted twice."
}

spec fn is_flagged(index: Size, flag: Flag, faults: [Fault], steps: [Step]) -> Bool {
  match flag {
    :too_long => faults.has(:too_long(index))
    :long_on_short => faults.any(fault => fault is :long_on_short(flagged, _) and flagged == index)
    :buried => steps.has(:find_buried(index))
    :set_down => steps.has(:set_down(index))
  }
}

// Returns the flags of each of `count` pieces.
pub fn by_piece(count: Size, faults: [Fault], steps: [Step]) -> List<List<Flag>> {
  claim result.size == count
  claim every index, shown in result {
    every flag: Flag { shown.has(flag) == is_flagged(index, flag, faults, steps) }
  }

  var flags = List.filled(count, List<Flag>())
  for at, fault in faults {
    invariant flags.size == count and every index, shown in flags {
      every flag: Flag { shown.has(flag) == is_flagged(index, flag, faults[..at], []) }
    }

    if fault is :too_long(index) { flags[index].push(:too_long) }
    if fault is :long_on_short(index, _) { flags[index].push(:long_on_short) }
  }

  for at, step in steps {
    invariant flags.size == count and every index, shown in flags {
      every flag: Flag {
        shown.has(flag) == is_flagged(index, flag, faults, steps[..at])
      }
    }

    if step is :find_buried(index) { flags[index].push(:buried) }
    if step is :set_down(index) { flags[index].push(:set_down) }
  }

  flags
}

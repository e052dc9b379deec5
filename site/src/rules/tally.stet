// Counts what an unloading costs.
import ./job { Job }
import ./steel { Bays, Meters, Piece }
import ./steps { Step, is_on_ground }
import ./unloading { is_possible }

part tally_lemmas

pub data Tally {
  // The pieces that had others over them when their turn came.
  buried: Int = 0,
  // A piece that's set down has to be picked up again, which is one lift more than it needed.
  extra_lifts: Int = 0,
  erected: Int = 0,
  // The length of the steel that's on the ground now, and the most that there has been.
  ground: Meters = 0,
  peak_ground: Meters = 0,
}

// The length of all that these steps set down, less all that they pick up again.
spec fn ground_after(steps: [Step], pieces: [Piece]) -> Int {
  steps.sum(step => match step {
    :set_down(index) => pieces[index].length.units
    :erect_from_ground(index) => -pieces[index].length.units
    else => 0
  })
}

// Whether this is the most steel that's on the ground at any point in these steps.
spec fn is_peak(peak: Meters, steps: [Step], pieces: [Piece]) -> Bool {
  (every done in 0..=steps.size { ground_after(steps[..done], pieces) <= peak.units })
    and any done in 0..=steps.size { ground_after(steps[..done], pieces) == peak.units }
}

// Returns the counts after these steps, which are an unloading or the start of one.
pub fn count(steps: [Step], pieces: [Piece]) -> Tally {
  claim result.buried == steps.count(step => step is :find_buried(_))
  claim result.extra_lifts == steps.count(step => step is :set_down(_))
  claim result.erected == steps.count(step => step.erects() is not none)
  claim result.ground.units == ground_after(steps, pieces)
  claim is_peak(result.peak_ground, steps, pieces)

  var tally = Tally {}
  for at, step in steps {
    invariant tally.ground.units == ground_after(steps[..at], pieces)
    invariant every done in 0..=at {
      ground_after(steps[..done], pieces) <= tally.peak_ground.units
    }

    invariant any done in 0..=at {
      ground_after(steps[..done], pieces) == tally.peak_ground.units
    }

    tally.add(step, pieces)
  }

  tally
}

// Returns the length of the steel that's on the ground after each step.
pub fn ground_by_step(steps: [Step], pieces: [Piece]) -> List<Meters> {
  claim result.size == steps.size
  claim every at, length in result { length.units == ground_after(steps[..at + 1], pieces) }

  var tally = Tally {}, lengths = List<Meters>()
  for at, step in steps {
    invariant tally.ground.units == ground_after(steps[..at], pieces) and lengths.size == at

    tally.add(step, pieces)
    lengths.push(tally.ground)
  }

  lengths
}

fn Tally.add(edit self, step: Step, pieces: [Piece]) {
  match step {
    :find_buried(_) => @buried += 1
    :set_down(index) => {
      @extra_lifts += 1
      @ground += pieces[index].length
      @peak_ground = max(@peak_ground, @ground)
    }
    :erect_from_ground(index) => {
      @erected += 1
      @ground -= pieces[index].length
    }
    :erect_from_trailer(_) => @erected += 1
    :arrive(_) | :leave(_) | :need_bay(_, _) | :skip(_) => {}
  }
}

// Counts what an unloading costs.
import ./steel { Meters, Piece }
import ./steps { Step }

pub data Tally {
  // The pieces that had others over them when their turn came.
  buried: Int = 0,
  // A piece that's set down has to be picked up again, which is one lift more than it needed.
  extra_lifts: Int = 0,
  erected: Int = 0,
  // The length of the steel that's on the ground now, and the most that there has been.
  ground: Meters = 0,
  peak_ground: Meters = 0,
}

// Returns the counts after these steps, which are an unloading or the start of one.
pub fn count(steps: [Step], pieces: [Piece]) -> Tally {
  claim result.buried == steps.count(step => step is :find_buried(_))
  claim result.extra_lifts == steps.count(step => step is :set_down(_))

  var tally = Tally {}
  for step in steps { tally.add(step, pieces) }
  tally
}

// Returns the length of the steel that's on the ground after each step.
pub fn ground_by_step(steps: [Step], pieces: [Piece]) -> List<Meters> {
  var tally = Tally {}, lengths = List<Meters>()
  for step in steps {
    tally.add(step, pieces)
    lengths.push(tally.ground)
  }

  lengths
}

fn Tally.add(edit self, step: Step, pieces: [Piece]) {
  match step {
    :find_buried(_) => @buried += 1
    :set_down(index) => {
      @extra_lifts += 1
      @ground += pieces[index].length
      @peak_ground = max(@peak_ground, @ground)
    }
    :erect_from_ground(index) => {
      @erected += 1
      @ground -= pieces[index].length
    }
    :erect_from_trailer(_) => @erected += 1
    :arrive(_) | :leave(_) | :need_bay(_, _) | :skip(_) => {}
  }
}

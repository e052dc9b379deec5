// How a piece is drawn at one moment, and how the crane carries it.

// The height at which a piece crosses the site, clear of the loads and the stadium.
const travel_y = 92.0

// `x` and `y` are the piece's middle. `turn` is 0 if it's seen end on, and 1 if from the side.
pub data Pose { x: F64, y: F64, length: F64, depth: F64, degrees: F64 = 0.0, turn: F64 = 1.0 }

pub data Hook { x: F64, y: F64 = travel_y }

// Returns the hook and the piece when a lift has got this far, from 0 to 1. The hook runs out from
// `rest`, comes down, takes the piece up, across and down, and goes back up.
pub fn lift(rest: Hook, from: Pose, to: Pose, progress: F64) -> (Hook, Pose) {
  across = phase(progress, 0.42, 0.76)
  raised = mix(from.y, travel_y, phase(progress, 0.3, 0.48))
  piece = Pose {
    x: mix(from.x, to.x, across),
    y: mix(raised, to.y, phase(progress, 0.72, 0.9)),
    length: mix(from.length, to.length, across),
    depth: mix(from.depth, to.depth, across),
    degrees: mix(from.degrees, to.degrees, phase(progress, 0.68, 0.88)),
    turn: mix(from.turn, to.turn, across),
  }

  lowered = phase(progress, 0.15, 0.3) - phase(progress, 0.9, 1.0)
  (
    Hook {
      x: mix(rest.x, piece.x, phase(progress, 0.0, 0.18)),
      y: mix(travel_y, piece.y, lowered),
    },
    piece,
  )
}

// Eases from 0 to 1 as `progress` goes from `start` to `end`.
pub fn phase(progress: F64, start: F64, end: F64) -> F64 {
  part = ((progress - start) / (end - start)).clamp(0.0, 1.0)
  part * part * (3.0 - 2.0 * part)
}

pub fn mix(from: F64, to: F64, part: F64) -> F64 { from + (to - from) * part }

test "a lift begins where the piece lies, and ends where it's going" {
  (from, to) = (
    Pose { x: 200.0, y: 300.0, length: 30.0, depth: 24.0, turn: 0.0 },
    Pose { x: 900.0, y: 380.0, length: 80.0, depth: 8.0, degrees: 90.0 },
  )
  expect lift(Hook { x: 600.0 }, from, to, 0.0) == (Hook { x: 600.0 }, from)
  expect lift(Hook { x: 600.0 }, from, to, 0.3) == (Hook { x: 200.0, y: 300.0 }, from)
  expect lift(Hook { x: 600.0 }, from, to, 1.0) == (Hook { x: 900.0 }, to)
}

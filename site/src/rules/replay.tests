import ./helpers { scattered, stacked }
import ./steel { Bays, Meters }
import ./tally
import ./unloading

test "a bay and a cell on the ground are used again once they're free" {
  job = stacked(7, ["2 5 | 1", "4 | 3 6"])
  steps = unloading.play(job)
  expect steps[8] == :find_buried(2)
  expect after(steps[..10], job) == Snapshot {
    bays: [2, none],
    spots: [:erected, :erected, :aboard, :on_ground(0), :on_ground(1), :aboard, :unloaded],
  }

  expect most_on_ground(steps) == 2
}

test "the picture has each piece where the counts say that it is" (
  seed: u32,
  bays: Bays,
  stop: u8,
) {
  job = scattered(seed, bays)
  all_steps = unloading.play(job)
  steps = all_steps[..Int(stop) % (all_steps.size + 1)]
  (snapshot, counts) = (after(steps, job), tally.count(steps, job.pieces))
  var ground = Meters(0), cells = Set<Size>()
  for index, spot in snapshot.spots {
    if spot is :on_ground(cell) {
      expect not cells.has(cell) and cell < most_on_ground(all_steps)
      cells.add(cell)
      ground += job.pieces[index].length
    }
  }

  expect ground == counts.ground
  expect snapshot.spots.count(spot => spot == :erected) == counts.erected
  for number, _ in job.trailers {
    expect snapshot.bays.has(number)
      == (steps.has(:arrive(number)) and not steps.has(:leave(number)))
  }
}

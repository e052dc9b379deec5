import ./helpers { stacked }
import ./unloading

test "a bay and a row on the ground are used again once they're free" {
  job = stacked(7, ["2 5 | 1", "4 | 3 6"])
  steps = unloading.play(job)
  expect steps[8] == :find_buried(2)
  expect after(steps[..10], job) == Snapshot {
    bays: [2, none],
    spots: [:erected, :erected, :aboard, :on_ground(0), :on_ground(1), :aboard, :unloaded],
  }

  expect ground_rows(steps) == 2
}

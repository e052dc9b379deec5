import ../rules/helpers { scattered }
import ../rules/loads
import ../rules/replay
import ../rules/steel { Bays }
import ../rules/unloading

// A number is drawn at its piece's middle, 20 high and up to 28 wide. These jobs often have far
// more than 24 pieces down earlier or later.
test "whenever up to 24 pieces are on the ground, each number is clear of the other pieces" (
  seed: u32,
  bays: Bays,
  stop: u8,
) {
  job = scattered(seed, bays)
  steps = unloading.play(job)
  yard = Yard(job, loads.all_loads(job), replay.most_on_ground(steps))
  snapshot = replay.after(steps[..Int(stop) % (steps.size + 1)], job)
  var down = List<Pose>()
  for index, spot in snapshot.spots {
    if spot is :on_ground(_) {
      down.push(yard.pose_of(index, snapshot) else panic("it's on site"))
    }
  }

  for at, one in down {
    expect (one.x - ground_x).abs() + one.length / 2.0 <= 106.0 and 322.0 <= one.y <= 420.0
    if down.size > 24 { continue }
    for other in down[..at] {
      clearance = 14.0 + max(28.0, max(one.length, other.length)) / 2.0
      expect (one.y - other.y).abs() >= 20.0 or (one.x - other.x).abs() >= clearance
    }
  }
}

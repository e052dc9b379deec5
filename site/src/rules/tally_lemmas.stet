// Shows that the running total of ground space is the steel that's really lying there.
part of tally

// The sum of the lengths of the pieces that are on the ground after these steps.
spec fn lying_on_ground(steps: [Step], pieces: [Piece]) -> Int {
  range_list(0, pieces.size)
    .sum(index => if is_on_ground(index, steps) { pieces[index].length.units } else { 0 })
}

// At any point in a job's unloading, the total is that of the pieces on the ground.
pub proof fn ground_is_what_lies_there(job: Job, done: Size) {
  claim if unloading.play(job) returns steps and done <= steps.size {
    ground_after(steps[..done], job.pieces) == lying_on_ground(steps[..done], job.pieces)
  }

  if unloading.play(job) returns steps and done <= steps.size {
    unloading.holds_throughout(steps, job.pieces, job.site.bays, done)
    total_matches_the_ground(steps[..done], job.pieces, job.site.bays)
  }
}

proof fn total_matches_the_ground(steps: [Step], pieces: [Piece], bays: Bays) {
  require is_possible(steps, pieces, bays)
  claim every index: Size {
    if steps.has(:set_down(index)) { index < pieces.size }
  }

  claim ground_after(steps, pieces) == lying_on_ground(steps, pieces)

  if steps.last() is some(step) {
    earlier = steps[..steps.size - 1]
    total_matches_the_ground(earlier, pieces, bays)
    if step is :set_down(moved) | :erect_from_ground(moved) {
      sum_differs_at(
        range_list(0, pieces.size),
        moved,
        index => if is_on_ground(index, steps) { pieces[index].length.units } else { 0 },
        index => if is_on_ground(index, earlier) { pieces[index].length.units } else { 0 },
      )
    }
  }
}

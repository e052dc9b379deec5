import ./helpers { Draw, drawn, scattered, set_lengths, stacked }
import ./job { Job }
import ./steel { Bays }
import ./unloading

fn tally_of(job: Job) -> Tally { count(unloading.play(job), job.pieces) }

test "ground space is the most that's down at once, and not all that was ever down" {
  var job = stacked(5, ["2 | 1", "4 5 | 3"])
  set_lengths(edit job, [12, 7, 12, 5, 4.5])
  expect tally_of(job) == Tally { buried: 2, extra_lifts: 3, erected: 5, peak_ground: 9.5 }
}

test "a piece that was set down for an earlier one doesn't count as buried" {
  expect tally_of(stacked(3, ["3 | 2 | 1"]))
    == Tally { buried: 1, extra_lifts: 2, erected: 3, peak_ground: 20 }
}

// A slow and plain account of the same unloading, which shares no code with the crane.
fn modeled(job: Job) -> Tally {
  var tally = Tally {}, aboard = List<Size>(), ground = List<Size>(), bays = List<Int>()
  for index, piece in job.pieces {
    if piece.place is not none { aboard.push(index) }
  }

  trailers = job.pieces.map(piece => piece.place?.trailer else 0)
  layers = job.pieces.map(piece => piece.place?.layer else 0)
  for due, trailer in trailers {
    if aboard.has(due) {
      var in_the_way = aboard.filter(i => trailers[i] == trailer and layers[i] > layers[due])
      if not in_the_way.is_empty() { tally.buried += 1 }
      if not bays.has(trailer) {
        if bays.size == job.site.bays {
          by_load = bays.sorted_by(number => aboard.count(i => trailers[i] == number))
          in_the_way += aboard.filter(i => trailers[i] == by_load[0])
        }

        bays.push(trailer)
      }

      ground += in_the_way
      tally.extra_lifts += in_the_way.size
      tally.peak_ground = max(tally.peak_ground, ground.sum(i => job.pieces[i].length))
      aboard.retain(i => i != due and not in_the_way.has(i))
      bays.retain(number => aboard.any(i => trailers[i] == number))
    }

    ground.retain(i => i != due)
    if trailer != 0 { tally.erected += 1 }
  }

  tally
}

test "the counts match a plain model" (draws: List<Draw>, bays: Bays) {
  job = drawn(draws, bays)
  expect tally_of(job) == modeled(job)
}

test "the counts match a plain model when there are more trailers than bays" (seed: u32) {
  for bays in 1..=4 {
    job = scattered(seed, bays)
    expect tally_of(job) == modeled(job)
  }
}

test "steel only comes off a trailer that's on site, and the bays never overflow" (
  draws: List<Draw>,
  bays: Bays,
  seed: u32,
) {
  check_bays(drawn(draws, bays))
  check_bays(scattered(seed, bays))
}

fn check_bays(job: Job) {
  var on_site = Set<Int>(), have_come = Set<Int>()
  for step in unloading.play(job) {
    if step is :arrive(trailer) {
      expect not have_come.has(trailer)
      have_come.add(trailer)
      on_site.add(trailer)
    }

    if step is :leave(trailer) { on_site.swap_remove(trailer) }
    if step.takes_off() is some(index) {
      expect on_site.has(job.pieces[index].place?.trailer else 0)
    }

    expect on_site.size <= job.site.bays
  }

  expect on_site.is_empty()
}

// Where everything is partway through an unloading.
import ./job { Job }
import ./steps { Step }

// A piece on the ground keeps its row there until it's picked up again.
pub type Spot = unloaded | aboard | on_ground(row: Size) | erected

// `bays` has the trailer that stands in each bay, and `spots` has each piece's spot.
pub data Snapshot { bays: List<Int?>, spots: List<Spot> }

pub fn after(steps: [Step], job: Job) -> Snapshot {
  var snapshot = Snapshot {
    bays: List.filled(job.site.bays, none),
    spots: job.pieces.map(piece => if piece.place is none { Spot.unloaded } else { Spot.aboard }),
  }

  for step in steps { snapshot.take_step(step) }
  snapshot
}

fn Snapshot.take_step(edit self, step: Step) {
  match step {
    :arrive(trailer) =>
      @bays[@bays.find(none) else panic("a trailer only comes to a free bay")] = trailer
    :leave(trailer) => @bays[@bay_of(trailer)] = none
    :set_down(index) => @spots[index] = :on_ground(@free_row())
    :erect_from_trailer(index) | :erect_from_ground(index) => @spots[index] = :erected
    :find_buried(_) | :need_bay(_, _) | :skip(_) => {}
  }
}

pub fn Snapshot.bay_of(self, trailer: Int) -> Size {
  @bays.find(trailer) else panic("only a trailer that's on site is worked on")
}

fn Snapshot.free_row(self) -> Size {
  taken = Set.of(@spots.filter_map(spot => if spot is :on_ground(row) { some(row) } else { none }))
  var row: Size = 0
  while taken.has(row) { row += 1 }
  row
}

// Returns the most pieces that are ever on the ground at once.
pub fn ground_rows(steps: [Step]) -> Int {
  var down = 0, most = 0
  for step in steps {
    if step is :set_down(_) { down += 1 }
    if step is :erect_from_ground(_) { down -= 1 }
    most = max(most, down)
  }

  most
}

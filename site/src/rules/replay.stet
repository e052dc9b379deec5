// Where everything is partway through an unloading.
import ./job { Job }
import ./steps { Step }

// How many pieces can lie apart on the ground. Those in later cells are piled over them.
pub const open_cells = 25

// A piece in an open cell keeps it until it's picked up again.
pub type Spot = unloaded | aboard | on_ground(cell: Size) | erected

// `bays` has the trailer that stands in each bay, and `spots` has each piece's spot.
pub data Snapshot { bays: List<Int?>, spots: List<Spot> }

pub fn after(steps: [Step], job: Job) -> Snapshot {
  var snapshot = Snapshot {
    bays: List.filled(job.site.bays, none),
    spots: job.pieces.map(piece => if piece.place is none { Spot.unloaded } else { Spot.aboard }),
  }

  for step in steps { snapshot.take_step(step) }
  snapshot
}

fn Snapshot.take_step(edit self, step: Step) {
  match step {
    :arrive(trailer) =>
      @bays[@bays.find(none) else panic("a trailer only comes to a free bay")] = trailer
    :leave(trailer) => @bays[@bay_of(trailer)] = none
    :set_down(index) => @spots[index] = :on_ground(@free_cell())
    :erect_from_trailer(index) => @spots[index] = :erected
    :erect_from_ground(index) => @pick_up(index)
    :find_buried(_) | :need_bay(_, _) | :skip(_) => {}
  }
}

pub fn Snapshot.bay_of(self, trailer: Int) -> Size {
  @bays.find(trailer) else panic("only a trailer that's on site is worked on")
}

fn Snapshot.taken_cells(self) -> List<Size> {
  @spots.filter_map(spot => if spot is :on_ground(cell) { some(cell) } else { none })
}

fn Snapshot.free_cell(self) -> Size {
  taken = Set.of(@taken_cells())
  var cell: Size = 0
  while taken.has(cell) { cell += 1 }
  cell
}

// The top of the pile takes the piece's cell, so that nothing is piled while an open cell is free.
fn Snapshot.pick_up(edit self, index: Size) {
  last = @taken_cells().max() else panic("a piece is only picked up from the ground")
  if last >= open_cells and @spots.find(:on_ground(last)) is some(top) {
    @spots[top] = @spots[index]
  }

  @spots[index] = :erected
}

// Returns the most pieces that are ever on the ground at once.
pub fn most_on_ground(steps: [Step]) -> Int {
  var down = 0, most = 0
  for step in steps {
    if step is :set_down(_) { down += 1 }
    if step is :erect_from_ground(_) { down -= 1 }
    most = max(most, down)
  }

  most
}

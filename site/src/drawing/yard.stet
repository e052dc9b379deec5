// Lays out the site: the trailers' bays, the patch of ground, and each piece wherever it is.
import ../rules/job { Job }
import ../rules/loads { Load }
import ../rules/replay { Snapshot, open_cells }
import ./pose { Pose }
import ./stand

pub const deck_y = 366.0
pub const ground_x = 660.0

const bays_left = 122.0
const bays_width = 410.0

// The ground's rows are as far apart as a piece's number is high, and this many fit.
const ground_rows = 5
const row_height = 20.0
const ground_width = 208.0

// `most_down` is the most pieces that are ever on the ground, and `longest` is the longest piece.
pub type Yard { job: Job, loads: Map<Int, Load>, most_down: Int, longest: F64 }

pub fn Yard.new(job: Job, loads: [Load], most_down: Int) -> Yard {
  longest = job.pieces.map(piece => piece.length).max() else 1
  Yard { job, loads: Map.of(loads, load => (load.number, load)), most_down, longest: F64(longest) }
}

pub fn Yard.bay_x(self, bay: Size) -> F64 {
  bays_left + bays_width * (F64(bay) + 0.5) / F64(@job.site.bays)
}

pub fn Yard.deck_width(self) -> F64 { min(150.0, bays_width / F64(@job.site.bays) - 14.0) }

// Returns none for a piece that isn't on site.
pub fn Yard.pose_of(self, index: Size, snapshot: Snapshot) -> Pose? {
  match snapshot.spots[index] {
    :unloaded => none
    :aboard => @aboard(index, snapshot)
    :on_ground(cell) => @on_ground(index, cell)
    :erected => stand.member(index, @job.pieces.size)
  }
}

// The ground has as few columns as the job needs, so that the pieces are drawn as long as they can
// be.
fn Yard.on_ground(self, index: Size, cell: Size) -> Pose {
  columns = min(@most_down, open_cells).ceil_div(ground_rows)
  pitch = ground_width / F64(columns)
  (column, row) = (cell % open_cells / ground_rows, cell % ground_rows)
  piled = F64(cell / open_cells) * 16.0 / F64(@most_down.ceil_div(open_cells))
  Pose {
    x: ground_x + (F64(column) - F64(columns - 1) / 2.0) * pitch,
    y: 420.0 - F64(row) * row_height - piled,
    length: (pitch - 8.0) * F64(@job.pieces[index].length) / @longest,
    depth: 10.0,
  }
}

// A trailer is seen from behind, so its pieces are end on.
fn Yard.aboard(self, index: Size, snapshot: Snapshot) -> Pose? {
  place = try @job.pieces[index].place
  bay = try snapshot.bays.find(place.trailer)
  load = @loads[place.trailer]
  layer = load.layers[place.layer - 1]
  widest = load.layers.map(pieces => pieces.size).max() else 1
  pitch = min(48.0, @deck_width() / F64(widest))
  rise = min(42.0, 230.0 / F64(load.layers.size))
  position = layer.find(index) else panic("a piece is in its own layer")
  Pose {
    x: @bay_x(bay) + (F64(position) - F64(layer.size - 1) / 2.0) * pitch,
    y: deck_y - F64(place.layer) * rise + rise * 0.43,
    length: pitch * 0.86,
    depth: rise * 0.86,
    turn: 0.0,
  }
}

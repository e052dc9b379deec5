// Makes a first loading plan, in which every piece is on top when its turn comes. It takes no
// account of long beams on short ones, which the exchanges can then mend.
import ./job { Job }
import ./steel { Kg, Piece, Place, Trailer }

// Light pieces would otherwise be stacked as high as the weight limit lets them go.
const most_layers = 5

// A run of pieces that are lifted one after another, and ride together.
type Batch { number: Int, trailer: Trailer, pieces: List<Size> = [], weight: Kg = 0 }

fn Batch.has_room_for(self, piece: Piece) -> Bool {
  @weight + piece.weight <= @trailer.max_weight
    and piece.length <= @trailer.max_length
    and @pieces.size < @trailer.across * most_layers
}

// Loads the whole job afresh, and adds trailers if it needs more. A piece that none of those can
// take is left unloaded.
pub fn load_in_order(edit job: Job) {
  for index in 0..job.pieces.size { job.move(index, none) }
  for batch in batches(edit job) {
    for loaded, index in batch.pieces.reversed() {
      job.move(index, Place { trailer: batch.number, layer: loaded / batch.trailer.across + 1 })
    }
  }
}

fn batches(edit job: Job) -> List<Batch> {
  usual = job.usual_trailer()
  var spare = job.trailer_numbers().map(number => Batch { number, trailer: job.trailers[number] })
  var filled = List<Batch>()
  for index, piece in copy job.pieces {
    if not (filled.last() is some(current) and current.has_room_for(piece)) {
      if spare.find_where(batch => batch.has_room_for(piece)) is some(at) {
        filled.push(spare.remove(at))
      } else if piece.weight <= usual.max_weight and piece.length <= usual.max_length {
        filled.push(Batch { number: job.add_trailer(usual), trailer: usual })
      } else {
        continue
      }
    }

    edit batch = filled[filled.size - 1]
    batch.pieces.push(index)
    batch.weight += piece.weight
  }

  filled
}

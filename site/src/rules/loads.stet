// What each trailer carries. The trailers' cards and the loading sheets are drawn from this.
import ./job { Job }
import ./steel { Kg, Piece, Place, Trailer }

part loads_lemmas

// `layers` runs from the deck up, and has each piece's index in the lifting order.
pub data Load { key number: Int, trailer: Trailer, layers: List<List<Size>>, weight: Kg }

pub fn all_loads(job: Job) -> List<Load> {
  claim is_permutation(result.map(load => load.number), job.trailers.keys())
  claim every load in result {
    load.trailer == job.trailers[load.number]
      and load.weight == weight_on(job, load.number)
      and load.layers == layers_of(job, load.number)
  }

  job.trailer_numbers().map(number => Load {
    number,
    trailer: job.trailers[number],
    layers: layers_of(job, number),
    weight: weight_on(job, number),
  })
}

pub fn layers_of(job: Job, trailer: Int) -> List<List<Size>> {
  // Every piece on the trailer is listed, once and in its own layer, and no other piece is.
  claim every piece in job.pieces {
    if piece.is_on(trailer) { 1 <= piece.layer() <= result.size }
  }

  claim every below in 0..result.size {
    lists_exactly(result[below], job.pieces, Place { trailer, layer: below + 1 })
  }

  height = job.pieces.filter(piece => piece.is_on(trailer)).map(piece => piece.layer()).max() else 0
  List.filled_by(height, below => pieces_at(job, Place { trailer, layer: below + 1 }))
}

pub fn unloaded(job: Job) -> List<Size> {
  claim lists_exactly(result, job.pieces, none)

  pieces_at(job, none)
}

// Whether these are the indexes of just the pieces that have this place, each once and in order.
spec fn lists_exactly(indexes: [Size], pieces: [Piece], place: Place?) -> Bool {
  indexes.map(index => Int(index))
    == range_list(0, pieces.size).filter(i => pieces[i].place == place)
}

pub fn pieces_at(job: Job, place: Place?) -> List<Size> {
  claim lists_exactly(result, job.pieces, place)

  var found = List<Size>()
  for index, piece in job.pieces {
    if piece.place == place { found.push(index) }
  }

  found
}

pub fn weight_on(job: Job, trailer: Int) -> Kg {
  claim result == job.pieces.filter(piece => piece.is_on(trailer)).sum(piece => piece.weight)

  job.pieces.sum(piece => if piece.is_on(trailer) { piece.weight } else { Kg(0) })
}

pub fn unloaded_weight(job: Job) -> Kg {
  claim result == job.pieces.filter(piece => piece.place is none).sum(piece => piece.weight)

  job.pieces.sum(piece => if piece.place is none { piece.weight } else { Kg(0) })
}

// No steel is lost or counted twice: the trailers and the unloaded pieces weigh what the list does.
pub proof fn weights_add_up(job: Job) {
  claim job.trailers.keys().sum(number => weight_on(job, number)) + unloaded_weight(job)
    == job.pieces.sum(piece => piece.weight)

  first_trailers_add_up(job, job.trailers.size)
}

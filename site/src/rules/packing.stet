// "Load all in lifting order" makes a first plan, in which every piece is on top when its turn
// comes. It takes no account of long beams on short ones, which the exchanges can then mend.
import ./exchanges { meets_weight_and_length }
import ./fleet {
  Kind, SpecialOrder, adds_usual_or_listed, could_be_carried, keeps_its_trailers,
  keeps_its_usual_kind,
}
import ./job { Job, is_same_setup, is_same_steel }
import ./steel { Kg, Piece, Place, Trailer }
import ./unloading { has_nothing_buried }

part packing_lemmas

// A run of pieces that are lifted one after another, and ride together. `like` is set if their
// trailer is a special order.
type Batch {
  number: Int,
  trailer: Trailer,
  like: Int? = none,
  pieces: List<Size> = [],
  weight: Kg = 0,
}

fn Batch.has_room_for(self, piece: Piece) -> Bool {
  @weight + piece.weight <= @trailer.max_weight
    and piece.length <= @trailer.max_length
    and @pieces.size < @trailer.across * @trailer.max_layers
}

// Loads the whole job afresh, and adds trailers if it needs more. A piece that none of its
// trailers could carry is left unloaded.
pub fn load_in_order(edit job: Job) -> ignorable List<SpecialOrder> {
  claim is_same_steel(job.pieces, old job.pieces) and keeps_its_trailers(job, old job)
  claim succeeds and adds_usual_or_listed(job, old job, result)
  claim keeps_its_usual_kind(job, old job)
  claim every number, _ in job.trailers { meets_weight_and_length(job, number) }
  claim has_nothing_buried(job.pieces)

  // A piece is only left behind if it's too much for each of the job's trailers, even by itself.
  claim every piece in job.pieces {
    if could_be_carried(piece, old job) { piece.place is not none }
  }

  job.unload_all()
  planned = batches(edit job)
  spec empty = job
  for at, batch in planned {
    invariant is_same_steel(job.pieces, empty.pieces) and is_same_setup(job, empty)

    // The plan is sound after each batch, since the next has an empty trailer to itself.
    invariant has_nothing_buried(job.pieces)
      and every number, _ in job.trailers { meets_weight_and_length(job, number) }
    invariant every done in 0..at {
      every index in planned[done].pieces { job.pieces[index].place is not none }
    }

    invariant every later in at..planned.size { is_waiting(planned[later], job.pieces) }

    spec before = job
    load_batch(edit job, batch)
    prove every number, _ in job.trailers {
      if number != batch.number { meets_weight_and_length(job, number) }
    } by {
      still_meets_weight_and_length(job, before, number)
    }
  }

  orders = orders_of(planned)
  proof fleet.usual_kind_stays(job, old job, orders)
  orders
}

fn orders_of(planned: [Batch]) -> List<SpecialOrder> {
  claim every number: Int {
    result.any(order => order.number == number)
      == planned.any(batch => batch.number == number and batch.like is not none)
  }

  planned.filter_map(batch => batch.like.map(like => SpecialOrder { number: batch.number, like }))
}

// The last piece to be lifted goes on the deck.
fn load_batch(edit job: Job, batch: Batch) {
  proved require job.trailers.get(batch.number) == batch.trailer
  proved require fits(batch, job.pieces) and is_waiting(batch, job.pieces)
  claim succeeds and meets_weight_and_length(job, batch.number)
  claim is_same_steel(job.pieces, old job.pieces) and is_same_setup(job, old job)
  claim every index, piece in job.pieces {
    if batch.pieces.has(index) { piece.is_on(batch.number) } else { piece == old job.pieces[index] }
  }

  claim if has_nothing_buried(old job.pieces) { has_nothing_buried(job.pieces) }

  order = batch.pieces.reversed()
  for loaded, index in order {
    invariant is_same_steel(job.pieces, old job.pieces) and is_same_setup(job, old job)
    invariant every done in 0..loaded {
      job.pieces[order[done]].place
        == Place { trailer: batch.number, layer: done / batch.trailer.across + 1 }
    }

    invariant every other, piece in job.pieces {
      order[..loaded].has(other) or piece == old job.pieces[other]
    }

    invariant job.pieces.sum(piece => if piece.is_on(batch.number) { piece.weight } else { Kg(0) })
      == order[..loaded].sum(done => old job.pieces[done].weight)

    prove if loaded >= batch.trailer.across {
      job.pieces[order[loaded - batch.trailer.across]].layer() == loaded / batch.trailer.across
    }

    job.move(index, Place { trailer: batch.number, layer: loaded / batch.trailer.across + 1 })
  }
}

fn batches(edit job: Job) -> List<Batch> {
  claim job.pieces == old job.pieces and keeps_its_trailers(job, old job)
  claim every batch in result {
    job.trailers.get(batch.number) == batch.trailer and fits(batch, job.pieces)
  }

  claim are_in_turn(result) and adds_usual_or_listed(job, old job, orders_of(result))
  claim every index, piece in job.pieces {
    if could_be_carried(piece, old job) { result.any(batch => batch.pieces.has(index)) }
  }

  // A new trailer may get a low number that was free, so only those that were here are copied.
  start = copy job
  kinds = fleet.kinds_of(start)
  var spare = job.trailer_numbers().map(number => Batch { number, trailer: job.trailers[number] })
  var filled = List<Batch>()
  for index, piece in start.pieces {
    invariant job.pieces == old job.pieces and keeps_its_trailers(job, old job)
    invariant every batch in spare {
      job.trailers.get(batch.number) == batch.trailer
        and batch.pieces.is_empty()
        and batch.weight == 0
    }

    invariant are_in_turn(spare)
      and are_in_turn(filled)
      and adds_usual_or_listed(job, start, orders_of(filled))
    invariant every batch in spare { start.trailers.has(batch.number) }
    invariant every batch in filled {
      every other in spare { batch.number != other.number }
    }

    invariant every batch in filled {
      job.trailers.get(batch.number) == batch.trailer
        and fits(batch, job.pieces)
        and batch.pieces.all(done => done < index)
    }

    invariant every done in 0..index {
      if could_be_carried(job.pieces[done], start) { filled.any(batch => batch.pieces.has(done)) }
    }

    if not (filled.last() is some(current) and current.has_room_for(piece)) {
      if spare.find_where(batch => batch.has_room_for(piece)) is some(at) {
        filled.push(spare.remove(at))
      } else {
        Kind { trailer, like, .. } = kinds[fleet.kind_to_add(piece, kinds) else continue]
        number = job.add_trailer(trailer, is_special_order: like is not none)
        filled.push(Batch { number, trailer, like })
      }
    }

    edit batch = filled[filled.size - 1]
    batch.pieces.push(index)
    batch.weight += piece.weight
  }

  filled
}

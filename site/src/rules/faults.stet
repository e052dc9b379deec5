// What can be wrong with a load before it leaves the shop. The foreman is free to load a trailer
// badly on the way to loading it well, so these are flagged and not refused.
import ./job { Job }
import ./loads
import ./steel { Meters, Piece, Place }

pub type Fault =
  | overweight(trailer: Int)
  | too_long(piece: Size)
  | too_high(trailer: Int)
  | crowded(layer: Place)
  | long_on_short(piece: Size, support: Meters)

pub fn Fault.trailer(self, job: Job) -> Int {
  claim match self {
    :overweight(number) | :too_high(number) => result == number
    :crowded(place) => result == place.trailer
    :too_long(index) | :long_on_short(index, _) => job.pieces[index].is_on(result)
  }

  match self {
    :overweight(trailer) | :too_high(trailer) | :crowded(Place { trailer, .. }) => trailer
    :too_long(index) | :long_on_short(index, _) =>
      job.pieces[index].place?.trailer else panic("only a loaded piece has a fault")
  }
}

// Whether the job really has this fault.
pub spec fn is_fault(fault: Fault, job: Job) -> Bool {
  match fault {
    :overweight(number) => job.trailers.get(number) is some(trailer)
      and job.pieces.filter(piece => piece.is_on(number)).sum(piece => piece.weight)
        > trailer.max_weight
    :too_long(index) => job.pieces.get(index) is some(piece)
      and piece.place is some(place)
      and piece.length > job.trailers[place.trailer].max_length
    :too_high(number) => job.trailers.get(number) is some(trailer)
      and job.pieces.any(piece => piece.is_on(number) and piece.layer() > trailer.max_layers)
    :crowded(place) => job.trailers.get(place.trailer) is some(trailer)
      and job.pieces.count(piece => piece.place == place) > trailer.across
    :long_on_short(index, support) => job.pieces.get(index) is some(piece)
      and piece.place is some(place)
      and is_longest_at(support, Place { ..place, layer: place.layer - 1 }, job.pieces)
      and piece.length - support > job.site.overhang
  }
}

spec fn is_longest_at(length: Meters, place: Place, pieces: [Piece]) -> Bool {
  pieces.any(piece => piece.place == place and piece.length == length)
    and pieces.all(piece => piece.place != place or piece.length <= length)
}

// Whether a piece is longer than every piece in the layer under it, by more than the site allows.
pub spec fn rests_on_short(job: Job, piece: Piece) -> Bool {
  piece.place is some(place) and place.layer > 1 and every other in job.pieces {
    if other.is_on(place.trailer) and other.layer() == place.layer - 1 {
      piece.length - other.length > job.site.overhang
    }
  }
}

spec fn has_no_repeats(faults: [Fault]) -> Bool {
  every at, fault in faults { not faults[..at].has(fault) }
}

// Returns a job's faults, with the gravest kinds first.
pub fn find_all(job: Job) -> List<Fault> {
  // Every fault is found, and nothing else is. Each is listed once, since the page counts them.
  claim every fault: Fault { result.has(fault) == is_fault(fault, job) }
  claim has_no_repeats(result)
  claim every index, piece in job.pieces {
    rests_on_short(job, piece)
      == any fault in result { fault is :long_on_short(flagged, _) and flagged == index }
  }

  overweight_trailers(job)
    + too_long_pieces(job)
    + too_high_trailers(job)
    + crowded_layers(job)
    + long_on_short(job)
}

fn overweight_trailers(job: Job) -> List<Fault> {
  claim every fault: Fault {
    result.has(fault) == (fault is :overweight(_) and is_fault(fault, job))
  }

  claim has_no_repeats(result)

  var found = List<Fault>()
  for number, trailer in job.trailers {
    invariant has_no_repeats(found)
    invariant every fault: Fault {
      found.has(fault)
        == (fault is :overweight(done) and not _rest.has(done) and is_fault(fault, job))
    }

    if loads.weight_on(job, number) > trailer.max_weight { found.push(:overweight(number)) }
  }

  found
}

fn too_long_pieces(job: Job) -> List<Fault> {
  claim every fault: Fault {
    result.has(fault) == (fault is :too_long(_) and is_fault(fault, job))
  }

  claim has_no_repeats(result)

  var found = List<Fault>()
  for index, piece in job.pieces {
    invariant every fault: Fault {
      found.has(fault) == (fault is :too_long(done) and done < index and is_fault(fault, job))
    }

    place = piece.place else continue
    if piece.length > job.trailers[place.trailer].max_length { found.push(:too_long(index)) }
  }

  found
}

fn too_high_trailers(job: Job) -> List<Fault> {
  claim every fault: Fault {
    result.has(fault) == (fault is :too_high(_) and is_fault(fault, job))
  }

  claim has_no_repeats(result)

  var found = List<Fault>()
  for piece in job.pieces {
    place = piece.place else continue
    if place.layer <= job.trailers[place.trailer].max_layers { continue }
    if not found.has(:too_high(place.trailer)) { found.push(:too_high(place.trailer)) }
  }

  found
}

fn crowded_layers(job: Job) -> List<Fault> {
  claim every fault: Fault {
    result.has(fault) == (fault is :crowded(_) and is_fault(fault, job))
  }

  claim has_no_repeats(result)

  counts = count_by_layer(job.pieces)
  var found = List<Fault>()
  for place, count in counts {
    invariant every fault: Fault {
      found.has(fault) == (fault is :crowded(done) and not _rest.has(done) and is_fault(fault, job))
    }

    if count > job.trailers[place.trailer].across { found.push(:crowded(place)) }
  }

  found
}

fn count_by_layer(pieces: [Piece]) -> Map<Place, Int> {
  claim every place: Place {
    (result.get(place) else 0) == pieces.count(piece => piece.place == place)
  }

  var counts = Map<Place, Int>()
  for piece in pieces {
    if piece.place is some(place) { counts.get_or_insert(place, 0) += 1 }
  }

  counts
}

fn long_on_short(job: Job) -> List<Fault> {
  claim every fault: Fault {
    result.has(fault) == (fault is :long_on_short(_, _) and is_fault(fault, job))
  }

  claim has_no_repeats(result)
  claim every index, piece in job.pieces {
    rests_on_short(job, piece)
      == any fault in result { fault is :long_on_short(flagged, _) and flagged == index }
  }

  longest = longest_by_layer(job.pieces)
  var found = List<Fault>()
  for index, piece in job.pieces {
    invariant every fault: Fault {
      found.has(fault)
        == (fault is :long_on_short(done, _) and done < index and is_fault(fault, job))
    }

    invariant every done in 0..index {
      rests_on_short(job, job.pieces[done])
        == any fault in found { fault is :long_on_short(flagged, _) and flagged == done }
    }

    place = piece.place else continue
    support = longest.get(Place { ..place, layer: place.layer - 1 }) else continue
    if piece.length - support > job.site.overhang { found.push(:long_on_short(index, support)) }
  }

  found
}

fn longest_by_layer(pieces: [Piece]) -> Map<Place, Meters> {
  claim every piece in pieces {
    if piece.place is some(place) { result.get(place) is some(length) and piece.length <= length }
  }

  claim every place, length in result {
    any piece in pieces { piece.place == place and piece.length == length }
  }

  var longest = Map<Place, Meters>()
  for piece in pieces {
    place = piece.place else continue
    if piece.length > (longest.get(place) else 0) { longest[place] = piece.length }
  }

  longest
}

// Whether a trailer carries no more weight than it may, and no piece that's too long for it.
pub fn is_within_weight_and_length(job: Job, number: Int) -> Bool {
  trailer = job.trailers.get(number) else return false
  loads.weight_on(job, number) <= trailer.max_weight
    and job.pieces.all(piece => not piece.is_on(number) or piece.length <= trailer.max_length)
}

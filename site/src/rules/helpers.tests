// Short ways to write the jobs that tests use, and to plan them.
import random
import ./job { Job, PieceAdder }
import ./kept { Scope }
import ./plans { Plan }
import ./search { Search }
import ./steel { Across, Bays, Kg, Layers, Length, Meters, Place, Trailer, Weight }

pub fn at(trailer: Int, layer: Int) -> Place { Place { trailer, layer } }

// Makes a job from a text such as "2 | 1 3", with a text for each trailer. Its layers are written
// from the top down, and its pieces by their lift numbers. Piece 3 has the mark "B3", weighs 300 kg
// and is 10 m long. A piece that's named nowhere is unloaded.
pub fn stacked(count: Int, trailers: [Str]) -> Job {
  var adder = PieceAdder(Job("Test"))
  for lift in 1..=count { adder.add("B{lift}", Weight(Kg(lift * 100)), 10) }
  var job = copy adder.job
  for text in trailers {
    number = job.add_trailer(Trailer {})
    for below, layer in text.split('|').list().reversed() {
      for word in layer.words() {
        lift = word.to_int() else panic("a piece is written as its lift number")
        job.move(lift - 1, at(number, below + 1))
      }
    }
  }

  job
}

// Makes a job as `stacked` does, of pieces that weigh 1,000 kg and have these lengths. Every
// trailer has these limits.
pub fn job_of(lengths: [Length], trailers: [Str], limits: Trailer = Trailer {}) -> Job {
  var job = stacked(lengths.size, trailers)
  for number in job.trailer_numbers() { job.change_trailer(number, limits) }
  set_lengths(edit job, lengths)
  set_weights(edit job, lengths.map(_ => 1000))
  job
}

// This goes the way that the page does, so it also tests which jobs are searched in full.
pub fn planned(job: Job, scope: Scope = :whole_job) -> Plan {
  var search = Search(job, scope: scope)
  search.finish()
}

// Writes a job's loads as `stacked` reads them.
pub fn loads(job: Job) -> List<Text> {
  job.trailer_numbers().map(number => {
    var layers = List<Text>()
    for layer in reverse 1..=job.pieces.size {
      var lifts = List<Text>()
      for index, piece in job.pieces {
        if piece.place == at(number, layer) { lifts.push("{index + 1}") }
      }

      if not lifts.is_empty() { layers.push(lifts.join(" ")) }
    }

    layers.join(" | ")
  })
}

// Gives the first pieces these lengths.
pub fn set_lengths(edit job: Job, lengths: [Length]) {
  for index, length in lengths {
    piece = copy job.pieces[index]
    job.change_piece(index, piece.mark, piece.weight, length)
  }
}

// Gives the first pieces these weights.
pub fn set_weights(edit job: Job, weights: [Weight]) {
  for index, weight in weights {
    piece = copy job.pieces[index]
    job.change_piece(index, piece.mark, weight, piece.length)
  }
}

// Gives the first pieces these marks.
pub fn set_marks(edit job: Job, marks: [Str]) {
  for index, mark in marks {
    piece = copy job.pieces[index]
    job.change_piece(index, mark, piece.weight, piece.length)
  }
}

// The ranges are small, so that generated pieces often share a layer or meet a limit exactly.
pub data Draw {
  tonnes: Int where 1 <= it <= 4,
  meters: Int where 4 <= it <= 9,
  trailer: Int where 0 <= it <= 3,
  layer: Int where 1 <= it <= 4,
}

// Makes a job of three unlike trailers from generated values. Trailer 0 stands for unloaded.
pub fn drawn(draws: [Draw], bays: Bays) -> Job {
  var job = Job("Drawn")
  job.site.bays = bays
  job.add_trailer(Trailer { max_weight: 9000, max_length: 9 })
  job.add_trailer(Trailer { max_weight: 6000, max_length: 8, across: 2 })
  job.add_trailer(Trailer { max_weight: 12_000, max_length: 7 })
  for index, draw in draws[..min(draws.size, 12)] {
    job.add_piece("B{index + 1}", Weight(Kg(draw.tonnes * 1000)), Length(Meters(draw.meters)))
    if draw.trailer == 0 { continue }
    height = job.pieces.filter(piece => piece.is_on(draw.trailer)).map(piece => piece.layer()).max()
    job.move(index, at(draw.trailer, min(draw.layer, (height else 0) + 1)))
  }

  job
}

// Makes a job of 30 to 90 pieces, scattered over five to nine trailers, so that every bay fills.
pub fn scattered(seed: u32, bays: Bays) -> Job {
  var rng = random.new(seed), job = Job("Scattered")
  job.site.bays = bays
  for _ in 0..5 + rng.below(5) {
    job.add_trailer(Trailer {
      max_weight: Weight(Kg((6 + rng.below(20)) * 1000)),
      max_length: Length(Meters(7 + rng.below(3))),
      across: Across(1 + rng.below(4)),
      max_layers: Layers(1 + rng.below(12)),
    })
  }

  for index in 0..30 + rng.below(61) {
    (tonnes, meters) = (1 + rng.below(4), 4 + rng.below(6))
    job.add_piece("B{index + 1}", Weight(Kg(tonnes * 1000)), Length(Meters(meters)))
    trailer = rng.below(job.trailers.size + 1)
    if trailer == 0 { continue }
    height = job.pieces.filter(piece => piece.is_on(trailer)).map(piece => piece.layer()).max()
    job.move(index, at(trailer, 1 + rng.below((height else 0) + 1)))
  }

  job
}

const bay_of_a_stand: List<(Length, Weight)> = [
  (8.4, 1900), (9.7, 2200), (11.9, 2700), (7.1, 600), (7.5, 650), (5.7, 500), (6.8, 550),
  (5.6, 220), (4.6, 180), (3.5, 140), (12.6, 3300), (8.6, 390), (7.8, 350), (7.4, 190), (7.4, 190),
  (7.4, 190),
]

// Makes a stand that repeats those 16 pieces, all unloaded, with one trailer of the usual kind.
pub fn stand(count: Int) -> Job {
  var job = stacked(0, [""])
  list_more_of_stand(edit job, count)
  job
}

pub fn list_more_of_stand(edit job: Job, count: Int) {
  var adder = PieceAdder(job)
  for index in job.pieces.size..job.pieces.size + count {
    (length, weight) = bay_of_a_stand[index % 16]
    adder.add("B{index + 1}", weight, length)
  }

  job = copy adder.job
}

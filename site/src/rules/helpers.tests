// Short ways to write the jobs that tests use.
import ./job { Job }
import ./steel { Kg, Length, Meters, Place, Trailer, Weight }

pub fn at(trailer: Int, layer: Int) -> Place { Place { trailer, layer } }

// Makes a job from a text such as "2 | 1 3", with a text for each trailer. Its layers are written
// from the top down, and its pieces by their lift numbers. Piece 3 has the mark "B3", weighs 300 kg
// and is 10 m long. A piece that's named nowhere is unloaded.
pub fn stacked(count: Int, trailers: [Str]) -> Job {
  var job = Job("Test")
  for lift in 1..=count { job.add_piece("B{lift}", Weight(Kg(lift * 100)), 10) }
  for text in trailers {
    number = job.add_trailer(Trailer {})
    for below, layer in text.split('|').list().reversed() {
      for word in layer.words() {
        lift = word.to_int() else panic("a piece is written as its lift number")
        job.move(lift - 1, at(number, below + 1))
      }
    }
  }

  job
}

// Writes a job's loads as `stacked` reads them.
pub fn loads(job: Job) -> List<Text> {
  job.trailer_numbers().map(number => {
    var layers = List<Text>()
    for layer in reverse 1..=job.pieces.size {
      var lifts = List<Text>()
      for index, piece in job.pieces {
        if piece.place == at(number, layer) { lifts.push("{index + 1}") }
      }

      if not lifts.is_empty() { layers.push(lifts.join(" ")) }
    }

    layers.join(" | ")
  })
}

// Gives the first pieces these lengths.
pub fn set_lengths(edit job: Job, lengths: [Length]) {
  for index, length in lengths {
    piece = copy job.pieces[index]
    job.change_piece(index, piece.mark, piece.weight, length)
  }
}

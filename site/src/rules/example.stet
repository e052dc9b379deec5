// The job that a first visit opens with. It was loaded in a hurry, so there's plenty to mend.
import ./job { Job }
import ./steel { Length, Place, Trailer, Weight }

// Each row has a mark, a weight, a length, a trailer and a layer. Trailer 0 stands for unloaded.
const rows: List<(Text, Weight, Length, Int, Int)> = [
  ("COL-1", 1150, 5, 1, 3),
  ("COL-2", 1780, 7.5, 1, 1),
  ("COL-3", 2280, 9.5, 1, 2),
  ("COL-4", 2860, 11.5, 1, 1),
  ("BM-1", 640, 6.2, 1, 3),
  ("BM-2", 640, 6.2, 1, 2),
  ("BR-1", 310, 5.4, 2, 3),
  ("RAK-1", 2650, 11.8, 1, 1),
  ("BM-3", 780, 7.5, 2, 2),
  ("BR-2", 345, 6, 1, 2),
  ("RAK-2", 2650, 11.8, 2, 3),
  ("BM-4", 780, 7.5, 2, 1),
  ("BM-5", 915.5, 8.4, 2, 2),
  ("RAK-3", 2890, 12.6, 2, 1),
  ("MAST-1", 2140, 10, 2, 1),
  ("MAST-2", 2140, 10, 3, 1),
  ("BR-3", 345, 6, 3, 3),
  ("TIE-1", 420, 8.8, 2, 2),
  ("TR-1", 3380, 13, 3, 2),
  ("TR-2", 3380, 13, 3, 1),
  ("TR-3", 2760, 11, 3, 1),
  ("TIE-2", 420, 8.8, 3, 2),
  ("PUR-1", 260, 7.2, 0, 0),
  ("PUR-2", 260, 7.2, 0, 0),
]

pub const north_stand: Job = build() catch _ { panic("the example breaks a rule") }

fn build() -> Job {
  var job = Job("North stand")
  for (mark, weight, length, _, _) in rows { job.add_piece(mark, weight, length) }
  for _ in 0..3 { job.add_trailer(Trailer { max_weight: 16_000 }) }
  for level in 1..=3 {
    for index, (_, _, _, trailer, layer) in rows {
      if layer == level { job.move(index, Place { trailer, layer }) }
    }
  }

  job
}

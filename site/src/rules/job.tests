import ./helpers { at, loads, stacked }

test "a mark can't be listed twice" {
  var job = stacked(2, [])
  expect job.add_piece("B2", 50, 4) fails :mark_taken("B2")
  expect job.pieces.size == 2
}

test "a mark that an older version spelled otherwise is taken, by each way of giving one" {
  var job = stacked(1, [])
  job.add_piece("b\u{2011}2", 50, 4)
  expect job.add_piece("B-2", 50, 4) fails :mark_taken("B-2")
  expect job.change_piece(0, "B-2", 50, 4) fails :mark_taken("B-2")

  var adder = PieceAdder(job)
  expect adder.add("B-2", 50, 4) fails :mark_taken("B-2")
  job.change_piece(1, "B-2", 50, 4)
  expect job.pieces.map(piece => piece.mark) == ["B1", "B-2"]
}

test "a job holds 600 pieces, and no more" {
  pieces = List.filled_by(599, i => Piece { mark: "B{i}", weight: 1, length: 1 })
  var job = Job { ..Job("Large"), pieces }
  job.add_piece("Last", 50, 4)
  expect job.add_piece("X", 50, 4) fails :too_many_pieces
}

test "moving a piece to another trailer takes it off the first" {
  var job = stacked(4, ["1 | 2 3", "4"])
  job.move(1, at(2, 2))
  expect loads(job) == ["1 | 3", "2 | 4"]
}

test "the layers come down when one is emptied" {
  var job = stacked(3, ["1 | 2 | 3"])
  job.move(2, at(1, 4))
  expect job.pieces.map(piece => piece.layer()) == [2, 1, 3]
  job.move(1, none)
  expect job.pieces.map(piece => piece.layer()) == [1, 0, 2]
}

test "a piece can go under a load, even its own" {
  var job = stacked(4, ["1 | 2 3"])
  job.move_under(3, 1)
  expect loads(job) == ["1 | 2 3 | 4"]
  job.move_under(0, 1)
  expect loads(job) == ["2 3 | 4 | 1"]
}

test "a piece can't go in the air, or on a trailer that isn't there" {
  var job = stacked(2, ["1"])
  for place in [at(1, 3), at(1, 0), at(2, 1)] { expect job.move(1, place) fails :no_such_place }
  expect job.move_under(1, 2) fails :no_such_place
}

test "a saved job reads back, unless it breaks a rule" {
  job = stacked(2, ["1 | 2"])
  saved = json.encode(job)
  expect json.try_decode<Job>(saved) == job
  for (good, bad) in [("B2", "B1"), (`"trailer":1`, `"trailer":7`), (`"layer":2`, `"layer":3`)] {
    expect saved.contains(good) and json.try_decode<Job>(saved.replace(good, bad)) is none
  }
}

test "a piece can keep its own mark, but can't take another's" {
  var job = stacked(2, ["1 | 2"])
  job.change_piece(0, "B1", 75, 4)
  expect job.pieces[0] == Piece { mark: "B1", weight: 75, length: 4, place: at(1, 2) }
  expect job.change_piece(0, "B2", 75, 4) fails :mark_taken("B2")
}

test "a piece keeps its place when its turn changes" {
  var job = stacked(3, ["1 | 2 | 3"])
  job.reorder(0, 2)
  expect job.pieces.map(piece => piece.mark) == ["B2", "B3", "B1"]
  expect loads(job) == ["3 | 1 | 2"]
}

test "removing a piece leaves no gap in its load" {
  var job = stacked(3, ["1 | 2 | 3"])
  job.remove_piece(1)
  expect job.pieces.map(piece => (piece.mark, piece.layer())) == [("B1", 2), ("B3", 1)]
}

test "a removed trailer's pieces are unloaded, and the other trailers keep their numbers" {
  var job = stacked(3, ["1 | 2", "3"])
  job.remove_trailer(1)
  expect job.pieces.map(piece => piece.place) == [none, none, at(2, 1)]
  expect job.add_trailer(Trailer {}) == 1
}

test "the usual trailer is the highest-numbered that isn't a special order, if there's one" {
  var job = Job("Test")
  job.add_trailer(Trailer { max_length: 20 }, is_special_order: true)
  job.add_trailer(Trailer { max_length: 12 })
  job.add_trailer(Trailer { max_length: 18 }, is_special_order: true)
  expect job.usual_trailer().max_length == 12
  job.remove_trailer(2)
  expect job.usual_trailer().max_length == 18
}

test "a removed special order's number can go to an ordinary trailer" {
  var job = Job("Test")
  job.add_trailer(Trailer {}, is_special_order: true)
  job.remove_trailer(1)
  expect job == Job("Test")
  job.add_trailer(Trailer {})
  expect job == stacked(0, [""])
}

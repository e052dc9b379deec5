import test_tabs { BrowserTab, css, wait }
import ../browsing { open_job }
import ../rules/helpers { set_lengths, stacked }

with test_tabs

// Piece 1 is buried, trailer 1 has to make way for trailer 2, and piece 5 is unloaded.
fn open_player() -> BrowserTab {
  var job = stacked(5, ["3 | 1 4", "2"])
  set_lengths(edit job, [10, 10, 7.5, 9])
  (job.site.bays, job.site.ground) = (1, 12)
  tab = open_job(job)
  tab.click("Play unloading")
  tab
}

// The pieces erected, the buried pieces, the extra lifts and the steel on the ground.
fn so_far(tab: BrowserTab) -> Text { tab.texts(css(".so-far dd")).join(", ") }

test "each step is told, and counted" {
  tab = open_player()
  for (caption, counts) in [
    ("Trailer 1 backs in under the crane.", "0 of 5, 0, 0, 0 m"),
    ("B1 (lift 1) is next, but it's buried.", "0 of 5, 1, 0, 0 m"),
    ("B3 (lift 3) is in the way, and goes on the ground.", "0 of 5, 1, 1, 7.5 m"),
    ("B1 (lift 1) goes straight up from its trailer.", "1 of 5, 1, 1, 7.5 m"),
    (
      "B2 (lift 2) is next, but there's no room for its trailer. Trailer 1 has to be emptied.",
      "1 of 5, 1, 1, 7.5 m",
    ),
    ("B4 (lift 4) is in the way, and goes on the ground.", "1 of 5, 1, 2, 16.5 m"),
    ("Trailer 1 is empty, and pulls out.", "1 of 5, 1, 2, 16.5 m"),
    ("Trailer 2 backs in under the crane.", "1 of 5, 1, 2, 16.5 m"),
    ("B2 (lift 2) goes straight up from its trailer.", "2 of 5, 1, 2, 16.5 m"),
    ("Trailer 2 is empty, and pulls out.", "2 of 5, 1, 2, 16.5 m"),
    ("B3 (lift 3) is picked up again, and goes up.", "3 of 5, 1, 2, 9 m"),
    ("B4 (lift 4) is picked up again, and goes up.", "4 of 5, 1, 2, 0 m"),
    (
      "B5 (lift 5) is next, but it isn't on any trailer. That's the last step.",
      "4 of 5, 1, 2, 0 m",
    ),
  ] {
    tab.click("Next step")
    expect tab.texts(css(".caption")) == [caption] and so_far(tab) == counts
  }

  expect tab.is_disabled("Next step")
}

test "the picture has each piece where the steps have left it" {
  tab = open_player()
  expect tab.count(css(".scene .piece")) == 0
  tab.type("Step", "2")
  expect tab.texts(css(".scene .aboard")) == ["3", "4"]
    and tab.texts(css(".scene .buried")) == ["1"]

  // Piece 3 lies alone in the middle of the second layer, and 1 is on the left of the first.
  expect tab.attribute(css(".scene .aboard", text: "3"), "transform") == "translate(327 300.06)"
  expect tab.attribute(css(".scene .buried"), "transform") == "translate(303 342.06)"
  tab.type("Step", "8")
  expect tab.texts(css(".scene .aboard")) == ["2"] and tab.texts(css(".scene .down")) == ["3", "4"]
  expect tab.count(css(".scene .erected")) == 1 and tab.is_visible("Trailer 2")
  expect tab.attribute(css(".scene .down:nth-last-child(2) .web"), "width") == "180"
  tab.type("Step", "13")
  expect tab.count(css(".scene .piece")) == 4 and tab.count(css(".scene .erected")) == 4
}

test "the chart has the steel on the ground, and marks the steps at which it doesn't fit" {
  tab = open_player()
  heights = List.filled_by(
    13,
    at => tab.attribute(css(".timeline rect:nth-of-type({at + 1})"), "height") else "",
  )
  expect heights.join(" ") == "0 0 7.5 7.5 7.5 16.5 16.5 16.5 16.5 16.5 9 0 0"
  expect tab.count(css(".timeline rect.over")) == 5
}

test "it plays, pauses partway through a lift, and plays again from the end" {
  tab = open_player()
  tab.set_frame_rate(10)
  tab.click("Play")
  wait(4s)
  tab.click("Pause")
  wait(10s)
  expect tab.is_visible("Step 3 of 13") and so_far(tab) == "0 of 5, 1, 0, 0 m"
  expect tab.texts(css(".scene .down")) == ["3"] and tab.texts(css(".scene .aboard")) == ["4"]
  tab.click("Next step")
  expect tab.is_visible("Step 3 of 13") and so_far(tab) == "0 of 5, 1, 1, 7.5 m"
  tab.click("10×")
  tab.click("Play")
  wait(4s)
  expect tab.is_visible("Step 13 of 13")
  tab.click("Replay")
  expect tab.is_visible("Pause") and so_far(tab) == "0 of 5, 0, 0, 0 m"
}

test "a change to the job stops the play, and rewinds it" {
  tab = open_player()
  tab.click("Load trailers")
  tab.click("Load all in lifting order")
  tab.click("Play unloading")
  tab.type("Step", "5")
  tab.click("Previous step")
  expect so_far(tab) == "3 of 5, 0, 0, 0 m"
  tab.click("Play")
  tab.click("Undo")
  wait(3s)
  expect tab.is_visible("Step 0 of 13") and tab.is_visible("Play")
}

test "a job with nothing loaded has nothing to play" {
  tab = open_job(stacked(1, []))
  tab.click("Play unloading")
  expect tab.has_text(css(".empty"), "There's nothing to unload yet.")
}

fn number_in(tab: BrowserTab, selector: Str, attribute: Str) -> F64 {
  tab.attribute(css(selector), attribute)?.to_float() else panic("that attribute is a number")
}

test "the chart's dashed line is at the height of the room on site" {
  tab = open_player()
  floor = number_in(tab, ".timeline rect:first-of-type", "y")
  expect (floor - number_in(tab, ".timeline line", "y1") - 12.0).abs() < 0.001
  expect (floor - number_in(tab, ".timeline line", "y2") - 12.0).abs() < 0.001
}

test "a piece waits on its trailer until the hook comes, and ends on the ground" {
  tab = open_player()
  tab.type("Step", "2")
  tab.click("Play")
  wait(300ms)
  expect tab.attribute(css(".scene .down"), "transform") == "translate(327 300.06)"
  wait(1800ms)
  expect tab.attribute(css(".scene .down"), "transform") == "translate(660 420)"
}

// The first piece is buried under `count` others, which all go on the ground.
fn open_with_pile(count: Int) -> BrowserTab {
  tab = open_job(stacked(count + 1, [List.filled_by(count, i => "{i + 2}").join(" ") + " | 1"]))
  tab.resize(1400, 900)
  tab.click("Play unloading")
  tab.type("Step", "{count + 2}")
  tab
}

test "no piece on the ground covers another's number" {
  count = each(12, 24)
  tab = open_with_pile(count)
  numbers = tab.bounding_boxes(css(".scene .down text"))
  expect numbers.size == count
  for at, piece in tab.bounding_boxes(css(".scene .down")) {
    for other, number in numbers { expect piece.overlaps(number) == (other == at) }
  }
}

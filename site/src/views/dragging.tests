// Dragging a piece with a mouse or a finger, which takes a real browser's layout.
import random
import test_tabs { BoundingBox, BrowserTab, css, wait }
import ../browsing { layers, open_job, stored_job }
import ../rules/example
import ../rules/helpers { stacked }
import ../rules/job { Job }
import ../rules/loads
import ../rules/slots { Slot }

with test_tabs

fn open_wide(job: Job) -> BrowserTab {
  tab = open_job(job)
  tab.resize(1400, 900)
  tab
}

// Drags a piece to a point of the target, and holds it there.
fn hold(tab: BrowserTab, mark: Str, target: Str, x: F64, y: F64) {
  tab.point_at("Move {mark}", 10.0, 10.0)
  tab.pointer_down()
  tab.point_at(target, x, y)
  wait(300ms)
}

fn gap(tab: BrowserTab) -> Text? { tab.attribute(css("ul:has(.sortable-gap)"), "aria-label") }

fn three_loads() -> Job { stacked(4, ["1", "2", "3", ""]) }

test "a piece that's dropped on a panel's heading goes there, and nothing else moves" {
  (mark, heading, place, after) = each(
    ("B4", "Trailer 4", "Trailer 4, on the deck", ["1", "2", "3", "4"]),
    ("B1", "Unloaded", "Unloaded", ["", "2", "3", ""]),
  )

  tab = open_wide(three_loads())
  hold(tab, mark, css("h2", text: heading), 20.0, 10.0)
  expect gap(tab) == place
  tab.pointer_up()
  expect stored_job(tab) == stacked(4, after)
}

test "on its own trailer's heading, a piece goes on top, which changes nothing if it's alone there" {
  job = stacked(2, ["1 | 2"])
  tab = open_wide(job)
  heading = css("h2", text: "Trailer 1")
  hold(tab, "B1", heading, 20.0, 10.0)
  tab.pointer_up()
  wait(1s)
  expect stored_job(tab) == job and tab.is_disabled("Undo")

  hold(tab, "B2", heading, 20.0, 10.0)
  tab.pointer_up()
  expect stored_job(tab) == stacked(2, ["2 | 1"])
}

test "a piece that's dropped on the scoreboard, the suggestions or between two cards stays" {
  tab = open_wide(three_loads())
  for (target, x, y) in [
    (css(".scoreboard"), 600.0, 20.0),
    (css("#suggestions"), 100.0, 60.0),
    (css("#trailer-3"), -7.0, 250.0),
    (css("#trailer-4"), 100.0, -7.0),
  ] {
    hold(tab, "B1", target, x, y)
    expect gap(tab) == "Trailer 1, layer 1"
    tab.pointer_up()
    wait(1s)
    expect stored_job(tab) == three_loads() and tab.is_disabled("Undo")
  }
}

test "a piece that's dropped on a trailer's picture goes on top, and one Undo takes it back" {
  tab = open_wide(example.north_stand)
  hold(tab, "COL-1", css("#trailer-2 .side-view"), 160.0, 50.0)
  tab.pointer_up()
  expect layers(tab, 2) == "COL-1 | BR-1 RAK-2 | BM-3 BM-5 TIE-1 | BM-4 RAK-3 MAST-1"
  tab.click("Undo")
  expect stored_job(tab) == example.north_stand and tab.is_disabled("Undo")
}

test "the timber counts as the layer that lies on it, down to its lower edge" {
  tab = open_wide(example.north_stand)
  layer = css(".layer:has([aria-label='Trailer 1, layer 3'])")
  hold(tab, "PUR-1", layer, 150.0, tab.bounding_box(layer).height - each(4.0, 0.5))
  tab.pointer_up()
  expect layers(tab, 1) == "COL-1 BM-1 PUR-1 | COL-3 BM-2 BR-2 | COL-2 COL-4 RAK-1"
}

fn is_inside(box: BoundingBox, x: F64, y: F64) -> Bool {
  box.x <= x < box.x + box.width and box.y <= y < box.y + box.height
}

fn is_drawn_at(tab: BrowserTab, x: F64, y: F64) -> Bool {
  is_inside(tab.bounding_box(css(".lifted .piece")), x, y)
}

// Where the README says that a piece goes, if it's let go at this point of the window.
fn place_at(tab: BrowserTab, job: Job, x: F64, y: F64) -> Slot? {
  if is_inside(tab.bounding_box(css("#unloaded")), x, y) { return :unloaded }
  card = try tab.bounding_boxes(css(".trailer")).find_where(box => is_inside(box, x, y))
  load = copy loads.all_loads(job)[card]
  places = tab.bounding_boxes(css("#trailer-{load.number} .layers > *"))
  var nearest: Size = 0
  for at in 1..places.size {
    if y > (places[at - 1].y + places[at - 1].height + places[at].y) / 2.0 { nearest = at }
  }

  slots.of_load(load)[nearest]
}

// Its cards are of many heights, and a layer that loses a piece may lose a row or a flag's line.
fn uneven_loads() -> Job {
  stacked(19, ["3 | 1 2 | 4 5 6 7", "", "8", "12 | 9 10 11", "14 | 13", "", "15 16"])
}

test "wherever a piece is dragged, it's drawn there, and its gap and its drop are in that place" {
  set_time_limit(3m)
  (width, seed) = each((1400, u32(1)), (800, u32(2)), (390, u32(3)))
  var rng = random.new(seed), job = uneven_loads()
  tab = open_job(job)
  tab.resize(width, 900)
  for _ in 0..15 {
    index = rng.below(job.pieces.size)
    tab.point_at("Move {job.pieces[index].mark}", 10.0, 10.0)
    tab.pointer_down()

    // The page would scroll if the pointer were at its top or bottom.
    var place = slots.holding(job.pieces[index])
    for _ in 0..2 {
      (x, y) = (F64(rng.below(width)), F64(100 + rng.below(700)))
      tab.point_at(css("body"), x, y - tab.bounding_box(css("body")).y)
      wait(100ms)
      place = place_at(tab, job, x, y) else slots.holding(job.pieces[index])
      expect (x, y, gap(tab)) == (x, y, some(place.label())) and is_drawn_at(tab, x, y)
    }

    tab.pointer_up()
    wait(400ms)
    place.put(edit job, index)
    expect stored_job(tab) == job
  }
}

test "the cards stay still when a piece leaves a layer that it made higher" {
  tab = open_wide(stacked(4, ["1 2 3 4", "", "", ""]))
  tab.point_at("Move B4", 10.0, 10.0)
  before = tab.bounding_boxes(css(".trailer"))
  hold(tab, "B4", css("#trailer-2"), 100.0, before[1].height - 5.0)
  expect gap(tab) == "Trailer 2, on the deck" and tab.bounding_boxes(css(".trailer")) == before
}

fn list_scroll(tab: BrowserTab) -> F64 {
  (tab.bounding_box(css("#unloaded .slot")).y - tab.bounding_box("Move B1").y).round()
}

test "holding a piece at the window's edge scrolls the page, and not a long list of unloaded ones" {
  tab = open_wide(stacked(40, [""; 9]))
  tab.scroll_by(css("#unloaded ul"), 0.0, 200.0)
  wait(1s)
  before = list_scroll(tab)
  hold(tab, "B15", css("body"), 5.0, 895.0)
  expect gap(tab) == "Unloaded" and tab.bounding_box(css("body")).y < -100.0
  expect before > 100.0 and list_scroll(tab) == before
  tab.pointer_up()
  wait(1s)
  expect list_scroll(tab) == before
}

test "a piece can be moved by pressing its number, and then its new place" {
  tab = open_wide(three_loads())
  tab.click("Move B1")
  tab.click(css("[aria-label='Trailer 3, new top layer']"))
  expect stored_job(tab) == stacked(4, ["", "2", "1 | 3", ""])
}

fn fifteen_loads() -> Job {
  stacked(15, ["1", "2", "3", "4", "5", "6", "7", "8", "9", "10", "11", "12", "13", "14", "15"])
}

test "on a scrolled page, a piece stays under the mouse, even while the page scrolls on" {
  tab = open_wide(fifteen_loads())
  tab.scroll_by(css(".scoreboard"), 0.0, 700.0)
  wait(500ms)
  expect tab.bounding_box(css("body")).y == -700.0
  target = css("[aria-label='Trailer 8, new top layer']")
  box = tab.bounding_box(target)
  hold(tab, "B9", target, 150.0, 10.0)
  expect is_drawn_at(tab, box.x + 150.0, box.y + 10.0)
  tab.pointer_up()
  expect layers(tab, 8) == "B9 | B8"

  wait(500ms)
  hold(tab, "B7", css("body"), 500.0, 700.0 + 895.0)
  expect tab.bounding_box(css("body")).y < -750.0 and is_drawn_at(tab, 500.0, 895.0)
}

test "in a narrow window that's scrolled, a piece stays under the finger" {
  tab = open_job(fifteen_loads())
  tab.resize(390, 900)
  tab.finger_down(css("#trailer-9 .piece"), 60.0, 30.0)
  wait(600ms)
  box = tab.bounding_box(css("#trailer-8 .weight"))
  tab.finger_move(css("#trailer-8 .weight"), 150.0, 10.0)
  expect tab.bounding_box(css("body")).y < -700.0 and is_drawn_at(tab, box.x + 150.0, box.y + 10.0)
  tab.finger_up()
  expect layers(tab, 8) == "B9 | B8"
}

test "a piece that's moved by the keys is drawn at its gap, however far the page is scrolled" {
  tab = open_wide(fifteen_loads())
  tab.press_in(each("Move B1", "Move B14"), "space")
  tab.press("down")
  wait(500ms)
  box = tab.bounding_box(css(".sortable-gap"))
  expect is_drawn_at(tab, box.x + box.width / 2.0, box.y + box.height / 2.0)
}

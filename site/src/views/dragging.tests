// Dragging a piece with a mouse or a finger, which takes a real browser's layout.
import test_tabs { BrowserTab, css, open_tab, wait }
import ../browsing { kept_job, layers, open_job }
import ../rules/example
import ../rules/helpers { stacked }
import ../rules/job { Job }

with test_tabs

fn open_wide(job: Job) -> BrowserTab {
  tab = open_job(job)
  tab.resize(1400, 900)
  tab
}

// Drags a piece to a point of the target, and holds it there.
fn hold(tab: BrowserTab, mark: Str, target: Str, x: F64, y: F64) {
  tab.point_at("Move {mark}", 10.0, 10.0)
  tab.pointer_down()
  tab.point_at(target, x, y)
  wait(300ms)
}

fn gap(tab: BrowserTab) -> Text? { tab.attribute(css("ul:has(.sortable-gap)"), "aria-label") }

fn three_loads() -> Job { stacked(4, ["1", "2", "3", ""]) }

test "a piece that's dropped on a panel's heading goes there, and nothing else moves" {
  (mark, heading, place, after) = each(
    ("B4", "Trailer 4", "Trailer 4, on the deck", ["1", "2", "3", "4"]),
    ("B1", "Unloaded", "Unloaded", ["", "2", "3", ""]),
  )

  tab = open_wide(three_loads())
  hold(tab, mark, css("h2", text: heading), 20.0, 10.0)
  expect gap(tab) == place
  tab.pointer_up()
  expect kept_job(tab) == stacked(4, after)
}

test "a piece that's dropped on the scoreboard, the suggestions or between two cards stays" {
  tab = open_wide(three_loads())
  for (target, x, y) in [
    (css(".scoreboard"), 600.0, 20.0),
    (css("#suggestions"), 100.0, 60.0),
    (css("#trailer-3"), -7.0, 250.0),
    (css("#trailer-4"), 100.0, -7.0),
  ] {
    hold(tab, "B1", target, x, y)
    expect gap(tab) == "Trailer 1, layer 1"
    tab.pointer_up()
    wait(1s)
    expect kept_job(tab) == three_loads() and tab.is_disabled("Undo")
  }
}

test "a piece that's dropped on a trailer's picture goes on top, and one Undo takes it back" {
  tab = open_wide(example.north_stand)
  hold(tab, "COL-1", css("#trailer-2 .side-view"), 160.0, 50.0)
  tab.pointer_up()
  expect layers(tab, 2) == "COL-1 | BR-1 RAK-2 | BM-3 BM-5 TIE-1 | BM-4 RAK-3 MAST-1"
  tab.click("Undo")
  expect kept_job(tab) == example.north_stand and tab.is_disabled("Undo")
}

test "the timber counts as the layer that lies on it, down to its lower edge" {
  tab = open_wide(example.north_stand)
  layer = css(".layer:has([aria-label='Trailer 1, layer 3'])")
  hold(tab, "PUR-1", layer, 150.0, tab.bounding_box(layer).height - each(4.0, 0.5))
  tab.pointer_up()
  expect layers(tab, 1) == "COL-1 BM-1 PUR-1 | COL-3 BM-2 BR-2 | COL-2 COL-4 RAK-1"
}

import test_tabs { BrowserTab, css, open_tab }
import ../browsing { figures, layers, open_job, store_job, stored_job }
import ../rules/helpers { set_marks, stacked }

with test_tabs

fn open_form(tab: BrowserTab, mark: Str) {
  tab.click("List pieces")
  tab.click("Edit {mark}")
}

test "a piece's mark, size, turn and place change together, as one step" {
  tab = open_job(stacked(3, ["1 | 2", ""]))
  open_form(tab, "B1")
  expect tab.value(css("#weight")) == "100" and tab.value("Place") == "Trailer 1, layer 2"
  tab.type(css("#mark"), "c9")
  tab.type(css("#weight"), "150.25")
  tab.type(css("#length"), "4")
  tab.type("Lift number", "3")
  tab.type("Place", "Trailer 2, on the deck")
  tab.click("Save")
  expect tab.texts(css("tbody tr"))
    == ["B2 1 200 kg 10 m 1 1", "B3 2 300 kg 10 m Unloaded", "C9 3 150.25 kg 4 m 2 1"]
  tab.click("Undo")
  expect tab.texts(css("tbody tr"))[0] == "B1 1 100 kg 10 m 1 2" and tab.is_disabled("Undo")
}

test "a form with a mistake saves none of itself, and Cancel forgets it" {
  tab = open_job(stacked(2, ["1 | 2"]))
  open_form(tab, "B1")
  tab.type(css("#weight"), "999")
  tab.type("Lift number", "3")
  tab.click("Save")
  expect tab.is_visible("The lift number has to be from 1 to 2.")
  tab.type("Lift number", "2")
  tab.type(css("#mark"), "B2")
  tab.click("Save")
  expect tab.is_visible("There's already a piece marked B2.")
  tab.click("Cancel")
  expect tab.is_visible("2 pieces, 300 kg") and tab.is_disabled("Undo")
  tab.click("Edit B1")
  expect tab.value(css("#weight")) == "100"
}

test "a double click on a trailer's piece opens its form, where it can be removed" {
  tab = open_job(stacked(3, ["1 | 2 | 3"]))
  tab.double_click(css(".piece strong", text: "B2"))
  tab.click("Remove piece")
  expect layers(tab, 1) == "B1 | B3" and figures(tab).unloaded == "0"
}

test "a form says so if another tab has removed its piece" {
  set_time_limit(2m)
  first = open_job(stacked(2, ["1 | 2"]))
  second = open_tab("/")
  open_form(first, "B1")
  open_form(second, "B1")
  second.click("Remove piece")
  first.click("Save")
  expect first.is_visible("That piece has been removed.")
}

test "a chosen place that another tab has done away with is still named, and is refused" {
  set_time_limit(2m)
  tab = open_job(stacked(3, ["1 | 2"]))
  open_form(tab, "B3")
  tab.type("Place", "Trailer 1, layer 2")
  store_job(tab, stacked(3, ["1 2"]))
  expect tab.texts(css("option:checked")) == ["Trailer 1, layer 2 (no longer there)"]
  tab.click("Save")
  expect tab.is_visible("That trailer or layer is no longer there.")
  tab.type("Place", "Trailer 1, layer 1")
  tab.click("Save")
  expect stored_job(tab) == stacked(3, ["1 2 3"])
}

test "Place always shows what was chosen, whatever another tab does to the job" {
  set_time_limit(2m)
  start = stacked(3, ["1 | 2", "3"])
  tab = open_job(start)
  open_form(tab, "B1")
  for place in tab.texts(css("option")) {
    tab.type("Place", place)
    for changed in [stacked(3, ["1 2 3", ""]), stacked(3, []), stacked(0, []), start] {
      store_job(tab, changed)
      expect tab.texts(css("option:checked")) is [shown] and shown.starts_with(place)
    }
  }
}

test "in a stored job with older marks, a piece that keeps its own mark can be saved" {
  var job = stacked(0, [])
  for mark in ["B-2", "B\u{2011}2", "C\u{2011}3"] { job.add_piece(mark, 1000, 6) }
  tab = open_job(job)
  for mark in ["B-2", "C\u{2011}3"] {
    open_form(tab, mark)
    tab.type(css("#weight"), "5")
    tab.click("Save")
  }

  expect tab.texts(css("tbody tr")).map(row => row.replace(" 6 m Unloaded", ""))
    == ["B-2 1 5 kg", "B\u{2011}2 2 1,000 kg", "C-3 3 5 kg"]
}

test "saving a piece's own mark in another spelling changes nothing" {
  var job = stacked(1, [])
  set_marks(edit job, ["B-2"])
  tab = open_job(job)
  open_form(tab, "B-2")
  tab.type(css("#mark"), "b\u{2013}2")
  tab.click("Save")
  expect tab.count(css("dialog")) == 0 and stored_job(tab) == job and tab.is_disabled("Undo")
}

test "Undo goes back 200 changes, and no further" {
  set_time_limit(5m)
  tab = open_job(stacked(1, []))
  for weight in 1..=201 {
    tab.double_click(css(".piece strong"))
    tab.type(css("#weight"), "{weight}")
    tab.click("Save")
  }

  for _ in 0..200 { tab.click("Undo") }
  expect tab.is_disabled("Undo") and tab.texts(css(".piece")) == ["1 B1 10 m 1 kg"]
}

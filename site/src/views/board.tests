import test_tabs { css, open_tab, wait }
import ../browsing { Figures, figures, layers, open_job, stored_job }
import ../rules/helpers { set_lengths, set_weights, stacked }
import ../rules/steel { Trailer }

with test_tabs

fn slot(label: Str) -> Text { css(`ul[aria-label="` + label + `"]`) }

test "a trailer shows its weight, and its layers from the top down" {
  var job = stacked(5, ["2 | 1 3", "4"])
  set_lengths(edit job, [10, 14])
  tab = open_job(job)
  expect tab.texts(css(".weight p")) == ["600 kg of 22,000 kg", "400 kg of 22,000 kg"]
  expect tab.texts(css("#trailer-1 .piece")) == [
    "2 B2 14 m 200 kg Too long Long on short Set down",
    "1 B1 10 m 100 kg Buried",
    "3 B3 10 m 300 kg",
  ]
  expect tab.texts(css("#unloaded .piece")) == ["5 B5 10 m 500 kg"]
  expect tab.texts(css("#unloaded header .muted")) == ["500 kg"]
}

test "dragging a piece moves it, and the figures follow" {
  tab = open_job(stacked(4, ["2 | 1", ""]))
  tab.drag("Move B1", slot("Trailer 1, new top layer"))
  expect layers(tab, 1) == "B1 | B2" and figures(tab) == Figures { unloaded: "2" }
  tab.drag("Move B4", slot("Trailer 1, new bottom layer"))
  tab.drag("Move B3", slot("Trailer 1, layer 2"))
  expect layers(tab, 1) == "B1 | B2 B3 | B4"
  tab.drag("Move B2", slot("Trailer 2, on the deck"))
  tab.drag("Move B1", slot("Unloaded"))
  expect layers(tab, 1) == "B3 | B4" and layers(tab, 2) == "B2"
  expect tab.texts(css(".weight strong")) == ["700 kg", "200 kg"]
}

test "a drag that's given up changes nothing" {
  tab = open_job(stacked(2, ["2 | 1", ""]))
  tab.point_at("Move B1", 5.0, 5.0)
  tab.pointer_down()
  tab.point_at(slot("Trailer 2, on the deck"), 20.0, 10.0)
  tab.press("escape")
  tab.pointer_up()
  expect layers(tab, 1) == "B2 | B1" and tab.is_disabled("Undo")
}

test "a move by the keys can be undone and redone, and lasts through a reload" {
  tab = open_job(stacked(2, ["2 | 1"]))
  tab.press_in("Move B2", "space")
  tab.press("down")
  tab.press("space")
  expect layers(tab, 1) == "B1 B2"
  tab.press("ctrl+z")
  expect layers(tab, 1) == "B2 | B1"
  tab.click("Redo")
  tab.reload()
  expect layers(tab, 1) == "B1 B2"
}

test "two tabs keep each other's moves, and neither can undo the other's" {
  first = open_job(stacked(2, [""]))
  second = open_tab("/")
  first.drag("Move B1", slot("Trailer 1, on the deck"))
  expect first.is_enabled("Undo")
  second.drag("Move B2", slot("Trailer 1, new bottom layer"))
  expect layers(first, 1) == "B1 | B2" and first.is_disabled("Undo")
}

test "each fault is explained under its own trailer" {
  var job = stacked(6, ["6", "1 | 2 3 4 5"])
  job.change_trailer(2, Trailer { max_weight: 1449.5, max_length: 12 })
  set_lengths(edit job, [12.25, 4])
  tab = open_job(job)
  expect tab.count(css("#trailer-1 .faults")) == 0
  expect tab.texts(css("#trailer-2 .faults li")) == [
    "Trailer 2 is 50.5 kg over its limit of 1,449.5 kg.",
    "B1 is 12.25 m long, and trailer 2 takes 12 m.",
    "Layer 1 of trailer 2 has 4 pieces, and room for 3.",
    "B1 is 12.25 m long, and rests on 10 m at most, on trailer 2.",
  ]
  expect tab.texts(css(".weight.over strong")) == ["1,500 kg"]
}

test "the side view draws each beam to scale, with the top layer highest" {
  var job = stacked(2, ["2 | 1"])
  job.change_trailer(1, Trailer { max_length: 13 })
  set_lengths(edit job, [6.5, 13])
  tab = open_job(job)
  (under, over) = (css(".beam[data-flag=buried]"), css(".beam[data-flag=long_on_short]"))
  expect tab.attribute(under, "width") == "130" and tab.attribute(under, "y") == "62"
  expect tab.attribute(over, "width") == "260" and tab.attribute(over, "y") == "50"
}

test "loading in lifting order says what it added and what it left, and can be undone" {
  var job = stacked(4, ["2 | 1"])
  job.change_trailer(1, Trailer { max_weight: 300, across: 1 })
  tab = open_job(job)
  tab.click("Load all in lifting order")
  expect layers(tab, 1) == "B1 | B2" and layers(tab, 2) == "B3"
  expect tab.is_visible(
    "Loaded in lifting order. Added 1 trailer. None of the job's trailers can carry 1 piece."
  )
  tab.click("Undo")
  expect layers(tab, 1) == "B2 | B1" and tab.count(css(".trailer")) == 1
}

test "a trailer that has to be ordered specially is named until the message is dismissed" {
  var job = stacked(3, ["3", "1 2"])
  job.change_trailer(1, Trailer { max_length: 18 })
  set_weights(edit job, [11_000, 11_000, 3000])
  set_lengths(edit job, [6, 6, 17])
  tab = open_job(job)
  tab.click("Load all in lifting order")
  expect [1, 2, 3].map(number => layers(tab, number)) == ["B1 B2", "", "B3"]
  expect tab.texts(css("#trailer-3 header .muted")) == ["18 m deck"]
    and figures(tab).unloaded == "0"

  message = "Loaded in lifting order. Added 1 trailer. Trailer 3 is like trailer 1."
  wait(1m)
  expect tab.is_visible(message)
  tab.click("Dismiss")
  wait(1s)
  expect not tab.is_visible(message)
  tab.click("Undo")
  expect stored_job(tab) == job and tab.is_disabled("Undo")
}

test "a piece that no trailer could carry is reported, and no trailer is added for it" {
  var job = stacked(1, ["", ""])
  job.change_trailer(1, Trailer { max_weight: 10_000, max_length: 18 })
  job.change_piece(0, "H", 15_000, 17)
  tab = open_job(job)
  tab.click("Load all in lifting order")
  expect tab.is_visible("Loaded in lifting order. None of the job's trailers can carry 1 piece.")
  expect figures(tab).unloaded == "1" and tab.count(css(".trailer")) == 2
}

test "a message that names hundreds of trailers stays within a small window" {
  var job = stacked(300, ["", ""])
  job.change_trailer(1, Trailer { max_length: 18 })
  set_weights(edit job, [20_000; 300])
  set_lengths(edit job, [17; 300])
  tab = open_job(job)
  tab.resize(390, 500)
  tab.click("Load all in lifting order")
  wait(1s)
  toast = tab.bounding_box(css(".toast"))
  expect toast.y >= 0.0 and toast.y + toast.height <= 500.0
}

test "the weight bar fills with the load, and a full trailer isn't marked as over" {
  var job = stacked(3, ["1 2", "3"])
  job.change_trailer(2, Trailer { max_weight: 300 })
  tab = open_job(job)
  expect tab.attribute(css("#trailer-1 progress"), "value") == "300"
  expect tab.attribute(css("#trailer-1 progress"), "max") == "22000"
  expect tab.count(css(".weight")) == 2 and tab.count(css(".weight.over")) == 0
}

test "what a flag means can be read without a mouse" {
  tab = open_job(stacked(2, ["2 | 1"]))
  expect tab.is_visible("It's in the way, so it waits on the ground and is lifted twice.")
}

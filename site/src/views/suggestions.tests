import json
import test_tabs { BrowserTab, css, open_tab, wait }
import ../browsing { Figures, figures, layers, open_job, store_job, stored_job }
import ../rules/helpers { set_lengths, stacked }
import ../rules/job { Job }
import ../rules/steel { Room, Trailer, Weight }

with test_tabs

test "an exchange does what its card says" {
  tab = open_job(stacked(3, ["3 | 2 | 1"]))
  expect tab.texts(css("#suggestions li:first-child .pair p"))
    == ["1 B1 Trailer 1, layer 1", "3 B3 Trailer 1, layer 3"]
  expect tab.texts(css("#suggestions li:first-child .badge"))
    == ["Extra lifts 2 → 0", "Buried 1 → 0", "Ground 20 m → 0 m"]
  tab.click("Exchange B1 and B3")
  expect layers(tab, 1) == "B1 | B2 | B3" and figures(tab) == Figures {}
  expect tab.has_text(css("#suggestions"), "None needed.")
}

test "an exchange that costs a lift to make a load safe says so" {
  var job = stacked(2, ["1 | 2"])
  set_lengths(edit job, [12, 6])
  tab = open_job(job)
  expect tab.texts(css(".badge.success")) == ["Long on short 1 → 0"]
  expect tab.texts(css(".badge.warning"))
    == ["Extra lifts 0 → 1", "Buried 0 → 1", "Ground 0 m → 6 m"]
  tab.click("Exchange B1 and B2")
  expect tab.has_text(css("#suggestions"), "No exchange was found")
}

test "making all that help says how many were made" {
  var job = stacked(4, ["2 | 1", "4 | 3"])
  job.site.bays = 1
  tab = open_job(job)
  tab.click("Make all that help")
  expect tab.is_visible("Made 2 exchanges.")
  expect layers(tab, 1) == "B3 | B4" and layers(tab, 2) == "B1 | B2"
}

test "a double click doesn't also make the suggestion that takes the first one's place" {
  tab = open_job(stacked(6, ["2 | 1", "4 | 3", "6 | 5"]))
  tab.double_click(css("#suggestions li:first-child button"))
  expect figures(tab).extra_lifts == "1"
}

test "the example can be cured by exchanges, which one Undo takes back" {
  tab = open_tab("/")
  wait(1s)
  expect figures(tab) == Figures {
    buried: "4",
    extra_lifts: "10",
    ground: "36.6 m",
    long_on_short: "1",
    unloaded: "2",
  }

  tab.click("Make all that help")
  wait(1s)
  expect figures(tab) == Figures { unloaded: "2" }
  expect tab.count(css(".faults")) == 0
  tab.click("Undo")
  expect figures(tab) == Figures {
    buried: "4",
    extra_lifts: "10",
    ground: "36.6 m",
    long_on_short: "1",
    unloaded: "2",
  }
}

// With one bay, the last extra lift can only be saved by putting B3 and B4, 700 kg, on one trailer.
fn make_all_within(max_weight: Weight) -> BrowserTab {
  var job = stacked(4, ["3 | 1", "4 | 2"])
  job.site.bays = 1
  for number in [1, 2] { job.change_trailer(number, Trailer { max_weight }) }
  tab = open_job(job)
  tab.click("Make all that help")
  wait(1s)
  tab
}

test "making all that help may fill a trailer to its limit" {
  tab = make_all_within(700)
  expect figures(tab).extra_lifts == "0"
    and tab.texts(css(".weight strong")).sorted() == ["300 kg", "700 kg"]
}

test "making all that help never saves a lift by overloading a trailer" {
  tab = make_all_within(699.99)
  expect figures(tab).extra_lifts == "1" and tab.count(css(".weight.over")) == 0
  expect tab.has_text(css("#suggestions"), "No exchange was found")
}

test "pointing at a suggestion lights up its two pieces" {
  tab = open_job(stacked(3, ["3 | 2 | 1"]))
  tab.hover("Exchange B1 and B3")
  expect tab.texts(css(".pointed-at strong")) == ["B3", "B1"]
  tab.hover(css("h1"))
  expect tab.count(css(".pointed-at")) == 0
}

// This job is large enough that the search gives way to the page before each piece. Its
// trailers are over 24 lifts apart, so each takes one exchange of its own.
fn long_job() -> Job { stacked(101, ["2 | 1", "32 | 31", "62 | 61"]) }

fn begin_long_search() -> BrowserTab {
  tab = open_job(long_job())
  wait(1s)
  tab.click("Make all that help")
  expect tab.has_text(css("#suggestions"), "so far…")
  tab
}

fn wait_for_two_exchanges(tab: BrowserTab) {
  for _ in 0..10 {
    if tab.is_visible("Found 2 exchanges so far…") { return }
    wait(1ms)
  }

  panic("the search never showed two exchanges")
}

test "stopping keeps the exchanges found so far, and one Undo takes them all back" {
  tab = begin_long_search()
  wait_for_two_exchanges(tab)
  tab.click("Stop")
  wait(1s)
  expect tab.is_visible("Made 2 exchanges.") and figures(tab).extra_lifts == "1"
  expect [1, 2, 3].map(number => layers(tab, number)) == ["B1 | B2", "B31 | B32", "B62 | B61"]
  tab.click("Undo")
  expect stored_job(tab) == long_job() and tab.is_disabled("Undo")
}

test "stopping before any exchange is found changes nothing" {
  tab = begin_long_search()
  tab.click("Stop")
  wait(1s)
  expect tab.is_visible("No exchanges had been found, so none were made.")
  expect figures(tab).extra_lifts == "3" and tab.is_disabled("Undo")
}

test "a second run doesn't keep what the first one found" {
  tab = begin_long_search()
  wait(1s)
  tab.click("Undo")
  wait(1s)
  tab.click("Make all that help")
  tab.click("Stop")
  expect stored_job(tab) == long_job() and tab.is_disabled("Undo") and tab.is_enabled("Redo")
}

test "stopping doesn't erase another tab's change, whether or not this tab has heard of it" {
  tab = begin_long_search()
  wait_for_two_exchanges(tab)
  var changed = long_job()
  changed.site.ground = 5
  tab.store(:unsent, "job", json.encode(changed), is_heard: each(true, false))
  tab.click("Stop")
  wait(1s)
  expect tab.is_visible("The job changed, so no exchanges were made.")
  expect stored_job(tab) == changed and tab.is_disabled("Undo")
}

test "exchanging doesn't erase a change that's made meanwhile" {
  tab = begin_long_search()
  tab.click("Add a trailer")
  wait(1s)
  expect tab.is_visible("The job changed, so no exchanges were made.")
  expect figures(tab).extra_lifts == "3" and tab.count(css(".trailer")) == 4
}

test "a piece that's too long is offered a place on a longer trailer" {
  var job = stacked(2, ["1", "2"])
  job.change_trailer(2, Trailer { max_length: 16 })
  set_lengths(edit job, [15])
  tab = open_job(job)
  expect tab.texts(css("#suggestions .badge")) == ["Over limits 1 → 0"]
}

// Curing B1's long on short puts all three of the top layer on the ground, which takes 36 m.
fn open_long_on_short(ground: Room) -> BrowserTab {
  var job = stacked(4, ["1 2 3 | 4"])
  set_lengths(edit job, [13, 12, 12, 12])
  job.site.ground = ground
  open_job(job)
}

test "a long on short isn't cured with more ground than the site has" {
  tab = open_long_on_short(each<Room>(30, 35.999))
  expect tab.count(css("#suggestions button")) == 0 and figures(tab).long_on_short == "1"
  expect tab.has_text(css("#suggestions"), "No exchange was found")
}

test "when none is found, the panel names the site's ground and the trailers' limits" {
  expect open_long_on_short(35.999).texts(css("#suggestions p")) == [
    "No exchange was found that helps within the trailers' limits and the site's 35.999 m of ground. Try moving a piece, or adding a trailer.",
  ]
}

test "an exchange may use all of the site's ground" {
  tab = open_long_on_short(36)
  tab.click("Exchange B1 and B4")
  expect figures(tab) == Figures { buried: "1", extra_lifts: "3", ground: "36 m" }
}

test "a plan that's already over the site's room is offered an exchange that leaves it less so" {
  var job = stacked(4, ["4 | 3 | 2 | 1"])
  set_lengths(edit job, [12, 12, 12, 12])
  job.site.ground = 10
  tab = open_job(job)
  expect figures(tab).ground == "36 m"
  first = css("#suggestions li:first-child button")
  expect ["Exchange B1 and B3", "Exchange B1 and B4"].has(tab.name_of(first))
  tab.click(first)
  expect figures(tab).extra_lifts == "1" and figures(tab).ground == "12 m"
}

test "even a trailer that's over a limit is only cured within the site's ground" {
  var job = stacked(3, ["1", "2 | 3"])
  set_lengths(edit job, [10.5, 10.5, 10])
  job.change_trailer(1, Trailer { max_length: 10 })
  job.site.ground = 10
  tab = open_job(job)
  expect figures(tab).over_limits == "1" and tab.count(css("#suggestions button")) == 0

  job.site.ground = 10.5
  store_job(tab, job)
  tab.click("Exchange B1 and B3")
  expect figures(tab).over_limits == "0" and figures(tab).ground == "10.5 m"
}

test "a crowded layer bars no exchange, and is counted in its figures" {
  var job = stacked(5, ["1 2 3 4", "5"])
  job.change_trailer(2, Trailer { max_length: 16 })
  set_lengths(edit job, [15])
  tab = open_job(job)
  expect tab.texts(css("#suggestions .badge")) == ["Over limits 2 → 1"]
  tab.click("Exchange B1 and B5")
  expect figures(tab).over_limits == "1"
}

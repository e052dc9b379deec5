// A trailer that was ordered specially, through the batches that follow.
import test_tabs { BrowserTab, css, open_tab }
import ../browsing { box, layers, open_file, open_job, pick, plan, stored_job }
import ../rules/helpers { loads, set_lengths, set_weights, stacked }
import ../rules/steel { Trailer }

with test_tabs

// Trailer 1 takes 18 m, trailer 2 is usual, and planning has added trailer 3, like trailer 1.
fn after_first_batch() -> BrowserTab {
  var job = stacked(3, ["", ""])
  job.change_trailer(1, Trailer { max_length: 18 })
  set_weights(edit job, [20_000; 3])
  set_lengths(edit job, [17, 17, 6])
  tab = open_job(job)
  plan(tab)
  expect tab.has_text(css(".toast"), "Trailer 3 is like trailer 1.")
  tab.click("Dismiss")
  tab
}

fn list_more(tab: BrowserTab, lines: Str) {
  tab.click("List pieces")
  tab.click("Paste a list")
  tab.type(css("textarea"), lines)
  tab.click("Add pieces")
  tab.click("Load trailers")
}

fn decks(tab: BrowserTab) -> Text {
  tab.texts(css(".trailer header .muted")).join(", ").replace(" m deck", "")
}

fn special_cards(tab: BrowserTab) -> List<Text> { tab.texts(css(".trailer:has(.badge) h2")) }

fn edit_trailer(tab: BrowserTab, number: Int, length: Str) {
  tab.click("Edit trailer {number}")
  tab.type("Length limit in m", length)
  tab.click("Save")
}

test "short steel gets usual trailers after a special order, from either kind of loading" {
  tab = after_first_batch()
  list_more(tab, "T;20000;6\nU;20000;6\nV;20000;6")
  way = each("in order", "whole job", "only unloaded")
  if way == "only unloaded" { tab.click(box) }
  if way == "in order" { tab.click("Load all in lifting order") } else { plan(tab) }
  expect decks(tab) == "18, 13.6, 18, 13.6, 13.6, 13.6"
  expect not tab.has_text(css(".toast"), " like trailer") and special_cards(tab) == ["Trailer 3"]
}

test "a trailer that's added by hand after a special order is the usual kind" {
  tab = after_first_batch()
  tab.click("Add a trailer")
  expect decks(tab) == "18, 13.6, 18, 13.6"
}

test "only a special order's card says so, also after a reload and from its file" {
  first = after_first_batch()
  pick(first, "Save to a file")
  elsewhere = open_tab("/", browser: "site")
  open_file(elsewhere, first.downloads()[0].body)
  first.reload()
  expect stored_job(elsewhere) == stored_job(first)
  for tab in [first, elsewhere] {
    expect special_cards(tab) == ["Trailer 3"]
      and tab.texts(css(".trailer .badge")) == ["Special order"]
    tab.click("Add a trailer")
    expect decks(tab) == "18, 13.6, 18, 13.6"
  }
}

test "another long piece gets another special order, and the message names only that one" {
  tab = after_first_batch()
  list_more(tab, "N;20000;17")
  tab.click(box)
  plan(tab)
  expect layers(tab, 4) == "N" and decks(tab) == "18, 13.6, 18, 18"
  expect special_cards(tab) == ["Trailer 3", "Trailer 4"]
  expect tab.is_visible(
    "Planned clean loads. 4 trailers carry steel, and 1 was added. 3 were kept. Trailer 4 is like trailer 1."
  )
}

test "a special order stays one when its limits are changed" {
  tab = after_first_batch()
  edit_trailer(tab, 3, "20")
  tab.click("Add a trailer")
  expect decks(tab) == "18, 13.6, 20, 13.6" and special_cards(tab) == ["Trailer 3"]
}

test "if a job has only a special order, a new trailer is like it, but isn't one" {
  tab = after_first_batch()
  for number in [1, 2] {
    tab.click("Edit trailer {number}")
    tab.click("Remove trailer")
  }

  tab.click("Add a trailer")
  expect decks(tab) == "18, 18" and special_cards(tab) == ["Trailer 3"]
}

test "a trailer that's made longer by hand isn't a special order, and is copied" {
  tab = open_job(stacked(0, ["", ""]))
  edit_trailer(tab, 2, "18")
  tab.click("Add a trailer")
  expect decks(tab) == "13.6, 18, 18" and special_cards(tab).is_empty()
}

test "a job from before special orders were saved opens with none" {
  saved = `{"name":"Old","site":{},"pieces":[],"trailers":`
    + `[[1,{"max_length":18.000}],[2,{"max_length":13.600}],[3,{"max_length":18.000}]]}`
  tab = open_tab("/")
  if each(true, false) {
    open_file(tab, saved)
  } else {
    tab.store(:unsent, "job", saved)
    tab.reload()
  }

  tab.click("Add a trailer")
  expect decks(tab) == "18, 13.6, 18, 18" and special_cards(tab).is_empty()
}

test "with special orders of two kinds, each kind of loading numbers them in its own way" {
  var job = stacked(6, ["", "", ""])
  job.change_trailer(1, Trailer { max_length: 18 })
  job.change_trailer(2, Trailer { max_length: 20 })
  set_weights(edit job, [20_000; 6])
  set_lengths(edit job, [6, 6, 17, 17, 19, 19])
  tab = open_job(job)
  plan(tab)
  expect stored_job(tab).map(loads) == ["3", "5", "1", "6", "4", "2"]
  expect special_cards(tab) == ["Trailer 4", "Trailer 5"]
  expect tab.is_visible(
    "Planned clean loads. 6 trailers carry steel, and 3 were added. Trailer 4 is like trailer 2. Trailer 5 is like trailer 1."
  )

  tab.click("Undo")
  tab.click("Load all in lifting order")
  expect stored_job(tab).map(loads) == ["1", "2", "", "3", "4", "5", "6"]
  expect special_cards(tab) == ["Trailer 4", "Trailer 5", "Trailer 6", "Trailer 7"]
  expect tab.is_visible(
    "Loaded in lifting order. Added 4 trailers. Trailers 4 and 5 are like trailer 1. Trailers 6 and 7 are like trailer 2."
  )
}

test "a special order that Undo or Redo brings back is still one" {
  var job = stacked(3, ["", "", ""])
  for number in [1, 2] { job.change_trailer(number, Trailer { max_length: 18 }) }
  set_weights(edit job, [20_000; 3])
  set_lengths(edit job, [17; 3])
  tab = open_job(job)
  plan(tab)
  expect layers(tab, 4) == "B3" and tab.has_text(css(".toast"), "Trailer 4 is like trailer 1.")
  tab.click("Undo")
  expect decks(tab) == "18, 18, 13.6"
  tab.click("Redo")
  expect special_cards(tab) == ["Trailer 4"]

  tab.click("Edit trailer 4")
  tab.click("Remove trailer")
  expect tab.texts(css("#unloaded strong")) == ["B3"]
  tab.click("Undo")
  expect layers(tab, 4) == "B3" and special_cards(tab) == ["Trailer 4"]
}

// A trailer that was ordered specially, through the batches that follow.
import test_tabs { BrowserTab, becomes_true, css }
import ../browsing { open_job }
import ../rules/helpers { set_lengths, set_weights, stacked }
import ../rules/steel { Trailer }

with test_tabs

const box = "Only unloaded pieces"

fn plan(tab: BrowserTab) {
  tab.click("Plan clean loads")
  expect becomes_true(1m, () => tab.count(css(".planning")) == 0)
}

// Trailer 1 takes 18 m, trailer 2 is usual, and planning has added trailer 3, like trailer 1.
fn after_first_batch() -> BrowserTab {
  var job = stacked(3, ["", ""])
  job.change_trailer(1, Trailer { max_length: 18 })
  set_weights(edit job, [20_000; 3])
  set_lengths(edit job, [17, 17, 6])
  tab = open_job(job)
  plan(tab)
  expect tab.has_text(css(".toast"), "Trailer 3 is like trailer 1.")
  tab.click("Dismiss")
  tab
}

fn list_more(tab: BrowserTab, lines: Str) {
  tab.click("List pieces")
  tab.click("Paste a list")
  tab.type(css("textarea"), lines)
  tab.click("Add pieces")
  tab.click("Load trailers")
}

fn decks(tab: BrowserTab) -> Text {
  tab.texts(css(".trailer header .muted")).join(", ").replace(" m deck", "")
}

test "short steel gets usual trailers after a special order, from either kind of loading" {
  tab = after_first_batch()
  list_more(tab, "T;20000;6\nU;20000;6\nV;20000;6")
  way = each("in order", "whole job", "only unloaded")
  if way == "only unloaded" { tab.click(box) }
  if way == "in order" { tab.click("Load all in lifting order") } else { plan(tab) }
  expect decks(tab) == "18, 13.6, 18, 13.6, 13.6, 13.6"
  expect not tab.has_text(css(".toast"), " like trailer")
}

test "a trailer that's added by hand after a special order is the usual kind" {
  tab = after_first_batch()
  tab.click("Add a trailer")
  expect decks(tab) == "18, 13.6, 18, 13.6"
}

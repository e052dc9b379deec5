// Which kept sheets have to be reprinted, after planning only the unloaded pieces.
import random
import test_tabs { BrowserTab, css, wait }
import ../browsing { layers, open_ticked, plan }
import ../rules/helpers { at, job_of, set_weights }
import ../rules/job { Job }
import ../rules/steel { Trailer }

with test_tabs

test "one message has the special orders, the sheets to reprint and what's left, and it stays" {
  var job = job_of([17, 17, 19], ["2", ""])
  job.change_trailer(1, Trailer { max_length: 18 })
  tab = open_ticked(job)
  plan(tab)
  wait(1m)
  expect tab.count(css(".toast")) == 1
    and tab.is_visible(
      "Planned clean loads. 2 trailers carry steel, and 1 was added. 1 was kept. Trailer 3 is like trailer 1. Reprint the sheet of trailer 1, since its delivery number changed. None of the job's trailers can carry 1 piece."
    )

  tab.click("Dismiss")
  wait(1s)
  expect tab.count(css(".toast")) == 0
}

test "a new trailer is delivered before a kept one, if its piece is lifted first" {
  tab = open_ticked(job_of([6; 3], ["2 3"]))
  plan(tab)
  expect layers(tab, 1) == "B2 B3" and layers(tab, 2) == "B1"
  expect tab.has_text(
    css(".toast"),
    "Reprint the sheet of trailer 1, since its delivery number changed.",
  )
  tab.click("Print sheets")
  expect tab.texts(css("#sheet-2 dd"))[0] == "1 of 2"
    and tab.texts(css("#sheet-1 dd"))[0] == "2 of 2"
}

fn delivery(tab: BrowserTab, trailer: Int) -> Text { tab.texts(css("#sheet-{trailer} dd"))[0] }

const three_kept = "Planned clean loads. 4 trailers carry steel, and 1 was added. 3 were kept."

test "the kept trailers that come later than they did are named until the message is dismissed" {
  tab = open_ticked(job_of([6; 4], ["1", "3", "4"]))
  plan(tab)
  expect layers(tab, 4) == "B2"
  message =
    "{three_kept} Reprint the sheets of trailers 2 and 3, since their delivery numbers changed."
  wait(1m)
  expect tab.texts(css(".toast")).size == 1 and tab.has_text(css(".toast"), message)
  tab.click("Dismiss")
  wait(1s)
  expect tab.count(css(".toast")) == 0
  tab.click("Print sheets")
  expect [1, 4, 2, 3].map(it => delivery(tab, it)) == ["1 of 4", "2 of 4", "3 of 4", "4 of 4"]
}

test "if only the number of deliveries changes, no sheet is named, and the message goes by itself" {
  tab = open_ticked(job_of([6; 4], ["1", "2", "3"]))
  plan(tab)
  expect tab.is_visible(three_kept)
  wait(10s)
  expect tab.count(css(".toast")) == 0
}

// Trailers 2 to 5 carry a piece each, in any order, and the other three pieces fall between them.
fn shuffled_loads(seed: u32) -> Job {
  var rng = random.new(seed), job = job_of([6; 7], [""; 5])
  set_weights(edit job, [if rng.below(2) == 0 { 1000 } else { 20_000 }; 7])
  var indexes = List.filled_by(7, index => Size(index))
  rng.shuffle(edit indexes)
  for number in 2..=5 { job.move(indexes[number], at(number, 1)) }
  job
}

test "the sheets to reprint are just those that read differently, apart from their totals" {
  tab = open_ticked(shuffled_loads(u32(each(0..10))))
  tab.click("Print sheets")
  before = [2, 3, 4, 5].map(number => Text(delivery(tab, number).cut(' ').0))
  tab.click("Load trailers")
  plan(tab)
  message = tab.texts(css(".toast"))[0]
  named = (message.cut_text("Reprint").1 else "").words()
    .list()
    .filter_map(word => word.replace(",", "").to_int())
  tab.click("Print sheets")
  expect named
    == [2, 3, 4, 5].filter(number => delivery(tab, number).cut(' ').0 != before[number - 2])
}

// "Plan clean loads", from the press of its button to its message.
import json
import random
import test_tabs { BrowserTab, becomes_true, css, open_tab, wait }
import ../browsing {
  box, figures, kept_job, layers, open_job, open_ticked, over_limits, plan, wait_for_planning,
}
import ../rules/helpers { at, job_of, loads, set_lengths, set_marks, set_weights, stacked, stand }
import ../rules/job { Job }
import ../rules/steel { Length, Trailer, Weight }

with test_tabs

const unchanged =
  "Your plan is already clean, and no cheaper one was found, so nothing was changed."

const job_changed = "The job changed, so planning stopped and changed nothing."

test "the main button leaves nothing wrong with the example, and the keys can undo it" {
  tab = open_tab("/")
  wait(1s)
  expect tab.texts(css("button.primary")) == ["Plan clean loads"]
  plan(tab)
  expect figures(tab) == ["0", "0", "0 m", "0", "0"] and over_limits(tab) == "0"
  expect tab.is_visible("Planned clean loads. 3 trailers carry steel, and 0 were added.")
  tab.press("ctrl+z")
  expect figures(tab) == ["4", "10", "36.6 m", "1", "2"]
}

test "planning works from both bays, and one Undo takes it all back" {
  var job = stacked(4, [""])
  job.change_trailer(1, Trailer { across: 1 })
  set_lengths(edit job, [12, 6, 12, 6])
  tab = open_job(job)
  plan(tab)
  expect layers(tab, 1) == "B1 | B3" and layers(tab, 2) == "B2 | B4"
  expect tab.is_visible("Planned clean loads. 2 trailers carry steel, and 1 was added.")
  tab.click("Undo")
  expect kept_job(tab) == job and tab.is_disabled("Undo")
}

test "planning only orders specially when it has to, and says what it ordered and what it left" {
  var job = stacked(3, ["", ""])
  job.change_trailer(1, Trailer { max_length: 18 })
  set_weights(edit job, [11_000, 11_000, 3000])
  set_lengths(edit job, [6, 6, 17])
  tab = open_job(job)
  plan(tab)
  expect layers(tab, 1).contains("B3")
    and figures(tab)[4] == "0"
    and tab.count(css(".trailer")) == 2

  tab.click("List pieces")
  tab.click("Paste a list")
  tab.type(css("textarea"), "M\t20000\t17\nX\t1000\t19")
  tab.click("Add pieces")
  tab.click("Load trailers")
  plan(tab)
  expect layers(tab, 1).contains("B3") and layers(tab, 3) == "M"
  expect tab.texts(css("#unloaded strong")) == ["X"]
  wait(1m)
  expect tab.is_visible(
    "Planned clean loads. 3 trailers carry steel, and 1 was added. Trailer 3 is like trailer 1. None of the job's trailers can carry 1 piece."
  )

  plan(tab)
  expect tab.is_visible("{unchanged} None of the job's trailers can carry 1 piece.")
}

test "a job with no trailers gets the usual kind" {
  tab = open_job(stacked(2, []))
  plan(tab)
  expect tab.is_visible("Planned clean loads. 1 trailer carries steel, and 1 was added.")
  expect kept_job(tab) is some(job) and job.trailers.values() == [Trailer {}]
}

test "a clean plan is left as it is, unless a cheaper one is found" {
  job = stacked(2, ["", "", "1 2"])
  tab = open_job(job)
  plan(tab)
  expect tab.is_visible(unchanged) and kept_job(tab) == job and tab.is_disabled("Undo")

  other = open_job(stacked(2, ["", "1", "2"]))
  plan(other)
  expect kept_job(other).map(loads) == ["1 2", "", ""]
}

// test/largest_plan.mjs does the same with 600 pieces.
fn begin_planning() -> BrowserTab {
  tab = open_job(stand(40))
  tab.click("Plan clean loads")
  expect becomes_true(1s, () => tab.is_visible("Planned 10 of 40 pieces…"))
  tab
}

test "Stop is offered at every stage, and changes nothing" {
  tab = begin_planning()
  tab.click(each("Load trailers", "List pieces"))
  tab.click("Stop")
  wait(1s)
  expect tab.is_visible("Planning was stopped, and nothing was changed.")
  expect kept_job(tab) == stand(40) and tab.is_disabled("Undo")
}

test "a weight that's changed while planning stays, and nothing is loaded" {
  tab = begin_planning()
  tab.click("List pieces")
  tab.click("Edit B1")
  tab.type(css("#weight"), "950")
  tab.click("Save")
  wait_for_planning(tab)
  var changed = stand(40)
  set_weights(edit changed, [950])
  expect tab.is_visible(job_changed) and kept_job(tab) == changed
}

test "planning doesn't erase another tab's change, whether or not this tab has heard of it" {
  tab = begin_planning()
  var changed = stand(40)
  changed.site.bays = 1
  tab.store(:unsent, "job", json.encode(changed), is_heard: each(true, false))
  wait_for_planning(tab)
  expect tab.is_visible(job_changed) and kept_job(tab) == changed and tab.is_disabled("Undo")
}

test "of two tabs that plan at once, the second finds that the job changed" {
  first = begin_planning()
  second = open_tab("/")
  plan(second)
  expect second.is_visible(job_changed) and second.is_disabled("Undo")
  expect figures(first)[4] == "0" and first.is_enabled("Undo")
}

test "planning and making all that help never run at once" {
  tab = open_job(stacked(101, ["2 | 1", "32 | 31"]))
  wait(1s)
  tab.click("Plan clean loads")
  expect tab.is_disabled("Make all that help")
  tab.click("Stop")
  tab.click("Make all that help")
  expect tab.is_disabled("Plan clean loads")
  tab.click("Stop")
  expect tab.is_enabled("Plan clean loads")
}

const no_clean_plan = "No clean plan keeps the loaded trailers as they are, so nothing was changed."

test "with the box ticked, a loaded trailer gains nothing, and one Undo leaves the box ticked" {
  job = job_of([6; 3], ["1 2"])
  tab = open_ticked(job)
  expect kept_job(tab) == job and tab.is_disabled("Undo")
  plan(tab)
  expect layers(tab, 1) == "B1 B2" and layers(tab, 2) == "B3"
  expect tab.is_visible("Planned clean loads. 2 trailers carry steel, and 1 was added. 1 was kept.")
  tab.click("Undo")
  expect kept_job(tab) == job and tab.is_disabled("Undo") and tab.is_checked(box)

  tab.click(box)
  plan(tab)
  expect kept_job(tab).map(loads) == ["1 2 3"]
  expect tab.is_visible("Planned clean loads. 1 trailer carries steel, and 0 were added.")
}

test "with the box ticked, the message names a kept trailer that's copied, and counts what's left" {
  var job = job_of([17, 17, 19], ["1", ""])
  job.change_trailer(1, Trailer { max_length: 18 })
  tab = open_ticked(job)
  plan(tab)
  expect kept_job(tab).map(loads) == ["1", "", "2"] and tab.texts(css("#unloaded strong")) == ["B3"]
  expect tab.is_visible(
    "Planned clean loads. 2 trailers carry steel, and 1 was added. 1 was kept. Trailer 3 is like trailer 1. None of the job's trailers can carry 1 piece."
  )
}

test "with the box ticked and nothing loaded, the message says nothing of kept trailers" {
  tab = open_ticked(job_of([6; 2], [""]))
  plan(tab)
  expect tab.is_visible("Planned clean loads. 1 trailer carries steel, and 0 were added.")
}

test "with the box ticked and nothing to load, planning says why and changes nothing" {
  (job, message) = each(
    (job_of([6; 2], ["1", "2"]), "No piece is unloaded, so nothing was changed."),
    (
      job_of([6, 6, 19], ["1", "2"]),
      "Nothing was changed. None of the job's trailers can carry 1 piece.",
    ),
  )

  tab = open_ticked(job)
  plan(tab)
  expect tab.is_visible(message) and kept_job(tab) == job and tab.is_disabled("Undo")
  tab.click(box)
  plan(tab)
  expect kept_job(tab).map(loads) == ["1 2", ""]
}

test "if no clean plan keeps the loaded trailers, planning names the cause and changes nothing" {
  var one_bay = job_of([6; 4], ["1 3"])
  one_bay.site.bays = 1
  (job, cause) = each(
    (job_of([6; 3], ["", "2 | 1"]), "B1 (lift 1) is buried on trailer 2."),
    (job_of([7, 6, 6], ["1 | 2"]), "B1 is 7 m long, and rests on 6 m at most, on trailer 1."),
    (job_of([6; 5], ["1 4", "2 5"]), "B3 (lift 3) is due while trailers 1 and 2 take every bay."),
    (one_bay, "B2 (lift 2) is due while trailer 1 takes the only bay."),
  )

  tab = open_ticked(job)
  plan(tab)
  wait(1m)
  expect tab.is_visible("{no_clean_plan} {cause}")
  expect kept_job(tab) == job and tab.is_disabled("Undo")
}

test "of several things in the way, planning names the gravest" {
  var job = job_of([6, 7, 6, 6], ["2 | 1", "3"])
  set_marks(edit job, ["A", "B", "C", "D"])
  (limit, length, cause) = each<(Weight, Length, Text)>(
    (900, 7, "Trailer 2 is 100 kg over its limit of 900 kg."),
    (22_000, 7, "B is 7 m long, and rests on 6 m at most, on trailer 1."),
    (22_000, 6, "A (lift 1) is buried on trailer 1."),
  )

  job.change_trailer(2, Trailer { max_weight: limit })
  set_lengths(edit job, [6, length])
  tab = open_ticked(job)
  plan(tab)
  expect tab.is_visible("{no_clean_plan} {cause}") and kept_job(tab) == job
}

test "one message has the special orders, the sheets to reprint and what's left, and it stays" {
  var job = job_of([17, 17, 19], ["2", ""])
  job.change_trailer(1, Trailer { max_length: 18 })
  tab = open_ticked(job)
  plan(tab)
  wait(1m)
  expect tab.count(css(".toast")) == 1
    and tab.is_visible(
      "Planned clean loads. 2 trailers carry steel, and 1 was added. 1 was kept. Trailer 3 is like trailer 1. Reprint the sheet of trailer 1, since its delivery number changed. None of the job's trailers can carry 1 piece."
    )

  tab.click("Dismiss")
  wait(1s)
  expect tab.count(css(".toast")) == 0
}

test "a new trailer is delivered before a kept one, if its piece is lifted first" {
  tab = open_ticked(job_of([6; 3], ["2 3"]))
  plan(tab)
  expect layers(tab, 1) == "B2 B3" and layers(tab, 2) == "B1"
  expect tab.has_text(
    css(".toast"),
    "Reprint the sheet of trailer 1, since its delivery number changed.",
  )
  tab.click("Print sheets")
  expect tab.texts(css("#sheet-2 dd"))[0] == "1 of 2"
    and tab.texts(css("#sheet-1 dd"))[0] == "2 of 2"
}

fn delivery(tab: BrowserTab, trailer: Int) -> Text { tab.texts(css("#sheet-{trailer} dd"))[0] }

const three_kept = "Planned clean loads. 4 trailers carry steel, and 1 was added. 3 were kept."

test "the kept trailers that come later than they did are named until the message is dismissed" {
  tab = open_ticked(job_of([6; 4], ["1", "3", "4"]))
  plan(tab)
  expect layers(tab, 4) == "B2"
  message =
    "{three_kept} Reprint the sheets of trailers 2 and 3, since their delivery numbers changed."
  wait(1m)
  expect tab.texts(css(".toast")).size == 1 and tab.has_text(css(".toast"), message)
  tab.click("Dismiss")
  wait(1s)
  expect tab.count(css(".toast")) == 0
  tab.click("Print sheets")
  expect [1, 4, 2, 3].map(it => delivery(tab, it)) == ["1 of 4", "2 of 4", "3 of 4", "4 of 4"]
}

test "if only the number of deliveries changes, no sheet is named, and the message goes by itself" {
  tab = open_ticked(job_of([6; 4], ["1", "2", "3"]))
  plan(tab)
  expect tab.is_visible(three_kept)
  wait(10s)
  expect tab.count(css(".toast")) == 0
}

// Trailers 2 to 5 carry a piece each, in any order, and the other three pieces fall between them.
fn shuffled_loads(seed: u32) -> Job {
  var rng = random.new(seed), job = job_of([6; 7], [""; 5])
  set_weights(edit job, [if rng.below(2) == 0 { 1000 } else { 20_000 }; 7])
  var indexes = List.filled_by(7, index => Size(index))
  rng.shuffle(edit indexes)
  for number in 2..=5 { job.move(indexes[number], at(number, 1)) }
  job
}

test "the sheets to reprint are just those that read differently, apart from their totals" {
  tab = open_ticked(shuffled_loads(u32(each(0..10))))
  tab.click("Print sheets")
  before = [2, 3, 4, 5].map(number => Text(delivery(tab, number).cut(' ').0))
  tab.click("Load trailers")
  plan(tab)
  message = tab.texts(css(".toast"))[0]
  named = (message.cut_text("Reprint").1 else "").words()
    .list()
    .filter_map(word => word.replace(",", "").to_int())
  tab.click("Print sheets")
  expect named
    == [2, 3, 4, 5].filter(number => delivery(tab, number).cut(' ').0 != before[number - 2])
}

// Two trailers carry the first two pieces, which planning afresh would put on one.
fn begun_stand() -> Job {
  var job = stand(40)
  job.add_trailer(Trailer {})
  for index in 0..2 { job.move(index, at(index + 1, 1)) }
  job
}

fn begin_planning_the_rest(is_ticked: Bool) -> BrowserTab {
  tab = if is_ticked { open_ticked(begun_stand()) } else { open_job(begun_stand()) }
  tab.click("Plan clean loads")
  expect becomes_true(1s, () => tab.count(css(".planning progress:not([value='0'])")) == 1)
  tab
}

test "planning goes by how the box stood at the press" {
  was_ticked = each(true, false)
  tab = begin_planning_the_rest(was_ticked)
  tab.click(box)
  expect tab.is_visible("Stop")
  wait_for_planning(tab)
  expect figures(tab)[4] == "0" and tab.is_checked(box) != was_ticked
  expect (layers(tab, 1) == "B1" and layers(tab, 2) == "B2") == was_ticked
  expect tab.has_text(css(".toast"), "2 were kept.") == was_ticked
}

test "with the box ticked, Stop changes nothing" {
  tab = begin_planning_the_rest(true)
  tab.click("Stop")
  wait(1s)
  expect tab.is_visible("Planning was stopped, and nothing was changed.")
  expect kept_job(tab) == begun_stand() and tab.is_disabled("Undo")
}

test "with the box ticked, a piece that another tab loads meanwhile stays where it's put" {
  tab = begin_planning_the_rest(true)
  var changed = begun_stand()
  changed.move(2, at(2, 1))
  tab.store(:unsent, "job", json.encode(changed), is_heard: each(true, false))
  wait_for_planning(tab)
  expect tab.is_visible(job_changed) and kept_job(tab) == changed and tab.is_disabled("Undo")
}

test "no other button heeds the box, which lasts from stage to stage but not through a reload" {
  tab = open_ticked(job_of([6; 2], ["1"]))
  tab.click("Load all in lifting order")
  expect kept_job(tab).map(loads) == ["1 2"]
  tab.click("List pieces")
  tab.click("Load trailers")
  expect tab.is_checked(box)
  tab.reload()
  expect not tab.is_checked(box)
}

test "the keys reach the box from its button, tick it, and still undo from there" {
  job = job_of([6; 2], ["1"])
  tab = open_job(job)
  tab.focus("Plan clean loads")
  tab.press("tab")
  tab.press("space")
  expect tab.is_checked(box)
  plan(tab)
  expect layers(tab, 2) == "B2"
  tab.press_in(box, "ctrl+z")
  expect kept_job(tab) == job and tab.is_checked(box)
}

test "the box's label is shown in full, next to its button or just under it" {
  tab = open_tab("/")
  for width in [320, 390, 600, 800, 1400] {
    tab.resize(width, 800)
    button = tab.bounding_box("Plan clean loads")
    label = tab.bounding_box(css("label", text: box))
    is_beside = 0.0 <= label.x - button.x - button.width <= 16.0
      and button.y <= label.y + label.height / 2.0 <= button.y + button.height
    is_under = label.x == button.x and 0.0 <= label.y - button.y - button.height <= 16.0
    expect (is_beside or is_under) and label.x + label.width <= F64(width)
    expect not tab.overflows_horizontally(css("html, .plan-controls label"))
  }
}

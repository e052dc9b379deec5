// The "Only unloaded pieces" box, and planning with it ticked.
import test_tabs { css, open_tab, wait }
import ../browsing { box, layers, open_job, open_ticked, plan, stored_job }
import ../rules/helpers { job_of, loads, set_lengths, set_marks }
import ../rules/steel { Length, Trailer, Weight }

with test_tabs

const no_clean_plan = "No clean plan keeps the loaded trailers as they are, so nothing was changed."

test "with the box ticked, a loaded trailer gains nothing, and one Undo leaves the box ticked" {
  job = job_of([6; 3], ["1 2"])
  tab = open_ticked(job)
  expect stored_job(tab) == job and tab.is_disabled("Undo")
  plan(tab)
  expect layers(tab, 1) == "B1 B2" and layers(tab, 2) == "B3"
  expect tab.is_visible("Planned clean loads. 2 trailers carry steel, and 1 was added. 1 was kept.")
  tab.click("Undo")
  expect stored_job(tab) == job and tab.is_disabled("Undo") and tab.is_checked(box)

  tab.click(box)
  plan(tab)
  expect stored_job(tab).map(loads) == ["1 2 3"]
  expect tab.is_visible("Planned clean loads. 1 trailer carries steel, and 0 were added.")
}

test "with the box ticked, the message names a kept trailer that's copied, and counts what's left" {
  var job = job_of([17, 17, 19], ["1", ""])
  job.change_trailer(1, Trailer { max_length: 18 })
  tab = open_ticked(job)
  plan(tab)
  expect stored_job(tab).map(loads) == ["1", "", "2"]
    and tab.texts(css("#unloaded strong")) == ["B3"]
  expect tab.is_visible(
    "Planned clean loads. 2 trailers carry steel, and 1 was added. 1 was kept. Trailer 3 is like trailer 1. None of the job's trailers can carry 1 piece."
  )
}

test "with the box ticked and nothing loaded, the message says nothing of kept trailers" {
  tab = open_ticked(job_of([6; 2], [""]))
  plan(tab)
  expect tab.is_visible("Planned clean loads. 1 trailer carries steel, and 0 were added.")
}

test "with the box ticked and nothing to load, planning says why and changes nothing" {
  (job, message) = each(
    (job_of([6; 2], ["1", "2"]), "No piece is unloaded, so nothing was changed."),
    (
      job_of([6, 6, 19], ["1", "2"]),
      "Nothing was changed. None of the job's trailers can carry 1 piece.",
    ),
  )

  tab = open_ticked(job)
  plan(tab)
  expect tab.is_visible(message) and stored_job(tab) == job and tab.is_disabled("Undo")
  tab.click(box)
  plan(tab)
  expect stored_job(tab).map(loads) == ["1 2", ""]
}

test "if no clean plan keeps the loaded trailers, planning names the cause and changes nothing" {
  var one_bay = job_of([6; 4], ["1 3"])
  one_bay.site.bays = 1
  (job, cause) = each(
    (job_of([6; 3], ["", "2 | 1"]), "B1 (lift 1) is buried on trailer 2."),
    (job_of([7, 6, 6], ["1 | 2"]), "B1 is 7 m long, and rests on 6 m at most, on trailer 1."),
    (job_of([6; 5], ["1 4", "2 5"]), "B3 (lift 3) is due while trailers 1 and 2 take every bay."),
    (one_bay, "B2 (lift 2) is due while trailer 1 takes the only bay."),
  )

  tab = open_ticked(job)
  plan(tab)
  wait(1m)
  expect tab.is_visible("{no_clean_plan} {cause}")
  expect stored_job(tab) == job and tab.is_disabled("Undo")
}

test "of several things in the way, planning names the gravest" {
  var job = job_of([6, 7, 6, 6], ["2 | 1", "3"])
  set_marks(edit job, ["A", "B", "C", "D"])
  (limit, length, cause) = each<(Weight, Length, Text)>(
    (900, 7, "Trailer 2 is 100 kg over its limit of 900 kg."),
    (22_000, 7, "B is 7 m long, and rests on 6 m at most, on trailer 1."),
    (22_000, 6, "A (lift 1) is buried on trailer 1."),
  )

  job.change_trailer(2, Trailer { max_weight: limit })
  set_lengths(edit job, [6, length])
  tab = open_ticked(job)
  plan(tab)
  expect tab.is_visible("{no_clean_plan} {cause}") and stored_job(tab) == job
}

test "no other button heeds the box, which lasts from stage to stage but not through a reload" {
  tab = open_ticked(job_of([6; 2], ["1"]))
  tab.click("Load all in lifting order")
  expect stored_job(tab).map(loads) == ["1 2"]
  tab.click("List pieces")
  tab.click("Load trailers")
  expect tab.is_checked(box)
  tab.reload()
  expect not tab.is_checked(box)
}

test "the keys reach the box from its button, tick it, and still undo from there" {
  job = job_of([6; 2], ["1"])
  tab = open_job(job)
  tab.focus("Plan clean loads")
  tab.press("tab")
  tab.press("space")
  expect tab.is_checked(box)
  plan(tab)
  expect layers(tab, 2) == "B2"
  tab.press_in(box, "ctrl+z")
  expect stored_job(tab) == job and tab.is_checked(box)
}

test "the box's label is shown in full, next to its button or just under it" {
  tab = open_tab("/")
  for width in [320, 390, 600, 800, 1400] {
    tab.resize(width, 800)
    button = tab.bounding_box("Plan clean loads")
    label = tab.bounding_box(css("label", text: box))
    is_beside = 0.0 <= label.x - button.x - button.width <= 16.0
      and button.y <= label.y + label.height / 2.0 <= button.y + button.height
    is_under = label.x == button.x and 0.0 <= label.y - button.y - button.height <= 16.0
    expect (is_beside or is_under) and label.x + label.width <= F64(width)
    expect not tab.overflows_horizontally(css("html, .plan-controls label"))
  }
}

// While "Plan clean loads" runs: its progress, its Stop button, and changes that are made
// meanwhile.
import json
import test_tabs { BrowserTab, becomes_true, css, open_tab, wait }
import ../browsing {
  box, figures, layers, open_job, open_ticked, plan, stored_job, wait_for_planning,
}
import ../rules/helpers { at, set_weights, stacked, stand }
import ../rules/job { Job }
import ../rules/steel { Trailer }

with test_tabs

const job_changed = "The job changed, so planning stopped and changed nothing."

// test/largest_plan.mjs does the same with 600 pieces.
fn begin_planning() -> BrowserTab {
  tab = open_job(stand(40))
  tab.click("Plan clean loads")
  expect becomes_true(1s, () => tab.is_visible("Planned 10 of 40 pieces…"))
  tab
}

test "Stop is offered at every stage, and changes nothing" {
  tab = begin_planning()
  tab.click(each("Load trailers", "List pieces"))
  tab.click("Stop")
  wait(1s)
  expect tab.is_visible("Planning was stopped, and nothing was changed.")
  expect stored_job(tab) == stand(40) and tab.is_disabled("Undo")
}

test "a weight that's changed while planning stays, and nothing is loaded" {
  tab = begin_planning()
  tab.click("List pieces")
  tab.click("Edit B1")
  tab.type(css("#weight"), "950")
  tab.click("Save")
  wait_for_planning(tab)
  var changed = stand(40)
  set_weights(edit changed, [950])
  expect tab.is_visible(job_changed) and stored_job(tab) == changed
}

test "planning doesn't erase another tab's change, whether or not this tab has heard of it" {
  tab = begin_planning()
  var changed = stand(40)
  changed.site.bays = 1
  tab.store(:unsent, "job", json.encode(changed), is_heard: each(true, false))
  wait_for_planning(tab)
  expect tab.is_visible(job_changed) and stored_job(tab) == changed and tab.is_disabled("Undo")
}

test "of two tabs that plan at once, the second finds that the job changed" {
  first = begin_planning()
  second = open_tab("/")
  plan(second)
  expect second.is_visible(job_changed) and second.is_disabled("Undo")
  expect figures(first).unloaded == "0" and first.is_enabled("Undo")
}

test "planning and making all that help never run at once" {
  tab = open_job(stacked(101, ["2 | 1", "32 | 31"]))
  wait(1s)
  tab.click("Plan clean loads")
  expect tab.is_disabled("Make all that help")
  tab.click("Stop")
  tab.click("Make all that help")
  expect tab.is_disabled("Plan clean loads")
  tab.click("Stop")
  expect tab.is_enabled("Plan clean loads")
}

// Two trailers carry the first two pieces, which planning afresh would put on one.
fn begun_stand() -> Job {
  var job = stand(40)
  job.add_trailer(Trailer {})
  for index in 0..2 { job.move(index, at(index + 1, 1)) }
  job
}

fn begin_planning_the_rest(is_ticked: Bool) -> BrowserTab {
  tab = if is_ticked { open_ticked(begun_stand()) } else { open_job(begun_stand()) }
  tab.click("Plan clean loads")
  expect becomes_true(1s, () => tab.count(css(".planning progress:not([value='0'])")) == 1)
  tab
}

test "planning goes by how the box stood at the press" {
  was_ticked = each(true, false)
  tab = begin_planning_the_rest(was_ticked)
  tab.click(box)
  expect tab.is_visible("Stop")
  wait_for_planning(tab)
  expect figures(tab).unloaded == "0" and tab.is_checked(box) != was_ticked
  expect (layers(tab, 1) == "B1" and layers(tab, 2) == "B2") == was_ticked
  expect tab.has_text(css(".toast"), "2 were kept.") == was_ticked
}

test "with the box ticked, Stop changes nothing" {
  tab = begin_planning_the_rest(true)
  tab.click("Stop")
  wait(1s)
  expect tab.is_visible("Planning was stopped, and nothing was changed.")
  expect stored_job(tab) == begun_stand() and tab.is_disabled("Undo")
}

test "with the box ticked, a piece that another tab loads meanwhile stays where it's put" {
  tab = begin_planning_the_rest(true)
  var changed = begun_stand()
  changed.move(2, at(2, 1))
  tab.store(:unsent, "job", json.encode(changed), is_heard: each(true, false))
  wait_for_planning(tab)
  expect tab.is_visible(job_changed) and stored_job(tab) == changed and tab.is_disabled("Undo")
}

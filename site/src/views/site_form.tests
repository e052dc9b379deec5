import test_tabs { css }
import ../browsing { Figures, figures, open_job }
import ../rules/helpers { set_lengths, stacked }

with test_tabs

test "a tighter site changes the figures" {
  var job = stacked(3, ["1 | 3", "2"])
  set_lengths(edit job, [10.25])
  tab = open_job(job)
  expect figures(tab) == Figures {}
  tab.click("Job and site")
  tab.type("Job name", " East stand ")
  tab.type(css("#bays"), "1")
  tab.type(css("#ground"), "lots")
  tab.type(css("#overhang"), "0")
  tab.click("Save")
  expect tab.has_text(css("[role=alert]"), "The ground space has to be")
  tab.type(css("#ground"), "8")
  tab.click("Save")
  expect figures(tab) == Figures { extra_lifts: "1", ground: "10 m", long_on_short: "1" }
  expect tab.is_visible("over the 8 m on site") and tab.is_visible("East stand")
}

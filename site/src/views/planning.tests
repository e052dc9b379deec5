// "Plan clean loads" on a whole job, from the press of its button to its message.
import test_tabs { css, open_tab, wait }
import ../browsing { Figures, figures, layers, open_job, plan, stored_job }
import ../rules/helpers { loads, set_lengths, set_weights, stacked }
import ../rules/steel { Trailer }

with test_tabs

const unchanged =
  "Your plan is already clean, and no cheaper one was found, so nothing was changed."

test "the main button leaves nothing wrong with the example, and the keys can undo it" {
  tab = open_tab("/")
  wait(1s)
  expect tab.texts(css("button.primary")) == ["Plan clean loads"]
  plan(tab)
  expect figures(tab) == Figures {}
  expect tab.is_visible("Planned clean loads. 3 trailers carry steel, and 0 were added.")
  tab.press("ctrl+z")
  expect figures(tab) == Figures {
    buried: "4",
    extra_lifts: "10",
    ground: "36.6 m",
    long_on_short: "1",
    unloaded: "2",
  }
}

test "planning works from both bays, and one Undo takes it all back" {
  var job = stacked(4, [""])
  job.change_trailer(1, Trailer { across: 1 })
  set_lengths(edit job, [12, 6, 12, 6])
  tab = open_job(job)
  plan(tab)
  expect layers(tab, 1) == "B1 | B3" and layers(tab, 2) == "B2 | B4"
  expect tab.is_visible("Planned clean loads. 2 trailers carry steel, and 1 was added.")
  tab.click("Undo")
  expect stored_job(tab) == job and tab.is_disabled("Undo")
}

test "planning only orders specially when it has to, and says what it ordered and what it left" {
  var job = stacked(3, ["", ""])
  job.change_trailer(1, Trailer { max_length: 18 })
  set_weights(edit job, [11_000, 11_000, 3000])
  set_lengths(edit job, [6, 6, 17])
  tab = open_job(job)
  plan(tab)
  expect layers(tab, 1).contains("B3")
    and figures(tab).unloaded == "0"
    and tab.count(css(".trailer")) == 2

  tab.click("List pieces")
  tab.click("Paste a list")
  tab.type(css("textarea"), "M\t20000\t17\nX\t1000\t19")
  tab.click("Add pieces")
  tab.click("Load trailers")
  plan(tab)
  expect layers(tab, 1).contains("B3") and layers(tab, 3) == "M"
  expect tab.texts(css("#unloaded strong")) == ["X"]
  wait(1m)
  expect tab.is_visible(
    "Planned clean loads. 3 trailers carry steel, and 1 was added. Trailer 3 is like trailer 1. None of the job's trailers can carry 1 piece."
  )

  plan(tab)
  expect tab.is_visible("{unchanged} None of the job's trailers can carry 1 piece.")
}

test "a job with no trailers gets the usual kind" {
  tab = open_job(stacked(2, []))
  plan(tab)
  expect tab.is_visible("Planned clean loads. 1 trailer carries steel, and 1 was added.")
  expect stored_job(tab) is some(job) and job.trailers.values() == [Trailer {}]
}

test "a clean plan is left as it is, unless a cheaper one is found" {
  job = stacked(2, ["", "", "1 2"])
  tab = open_job(job)
  plan(tab)
  expect tab.is_visible(unchanged) and stored_job(tab) == job and tab.is_disabled("Undo")

  other = open_job(stacked(2, ["", "1", "2"]))
  plan(other)
  expect stored_job(other).map(loads) == ["1 2", "", ""]
}

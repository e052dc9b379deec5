import json
import test_tabs { css, open_tab }
import ./browsing { Figures, figures, layers, open_job, pick, plan, store_job }
import ./rules/flags { Flag }
import ./rules/helpers { scattered, set_lengths, set_weights, stacked }
import ./rules/steel { Trailer }

with test_tabs

test "a first visit opens the example" {
  tab = open_tab("/")
  expect tab.is_visible("North stand")
}

test "the README's example runs as shown" {
  tab = open_tab("/")
  pick(tab, "New job")
  tab.click("Paste a list")
  lines = """
    COL-1, 7000, 9
    COL-2, 7000, 9
    RAK-1, 6500, 12
    RAK-2, 6500, 12
    TR-1, 9000, 13
    BM-1, 2000, 6
    BM-2, 2000, 6
    """

  tab.type(css("textarea"), lines)
  tab.click("Add pieces")
  expect figures(tab) == Figures { unloaded: "7" }

  tab.click("Load trailers")
  plan(tab)
  expect tab.is_visible("Planned clean loads. 2 trailers carry steel, and 1 was added.")
  expect figures(tab) == Figures {}

  tab.click("Print sheets")
  expect tab.texts(css(".sheet h2")) == ["Trailer 1", "Trailer 2"]
  expect tab.texts(css("#sheet-1 dd"))[..3] == ["1 of 2", "3", "18,000 kg"]
  expect tab.texts(css("#sheet-1 tbody tr"))
    == ["1 COL-1 1 9 m 7,000 kg", "1 TR-1 5 13 m 9,000 kg", "1 BM-2 7 6 m 2,000 kg"]
  expect tab.texts(css("#sheet-2 dd"))[..3] == ["2 of 2", "4", "22,000 kg"]
  expect tab.texts(css("#sheet-2 tbody tr")) == [
    "1 RAK-1 3 12 m 6,500 kg",
    "1 RAK-2 4 12 m 6,500 kg",
    "1 BM-1 6 6 m 2,000 kg",
    "2 COL-2 2 9 m 7,000 kg",
  ]
}

test "the scoreboard has each figure" {
  var job = stacked(11, ["2 | 1", "4 5 6 | 3", "7"])
  set_lengths(edit job, [12, 7, 12, 11, 10.5, 9])
  tab = open_job(job)
  expect figures(tab) == Figures { buried: "2", extra_lifts: "4", ground: "30.5 m", unloaded: "4" }
  expect tab.is_visible("11 lifts for 7 pieces") and tab.is_visible("over the 30 m on site")
  expect tab.texts(css(".scoreboard .bad dt"))
    == ["Buried pieces", "Extra lifts", "Ground space", "Unloaded"]
}

test "ground space that just fits isn't marked as bad" {
  var job = stacked(4, ["2 3 4 | 1"])
  set_lengths(edit job, [9])
  tab = open_job(job)
  expect figures(tab)
      == Figures { buried: "1", extra_lifts: "3", ground: "30 m", long_on_short: "3" }
    and tab.is_visible("of 30 m on site")
  expect tab.texts(css(".scoreboard .bad dt")) == ["Buried pieces", "Extra lifts", "Long on short"]
}

test "a saved job that can't be read isn't passed over in silence" {
  tab = open_tab("/")
  expect tab.count(css(".alert")) == 0
  tab.store(each(:local, :unsent), "job", `{"pieces": [`)
  tab.reload()
  expect tab.texts(css(".alert"))
    == ["The job that was saved in this browser can't be read, so this is the example."]
}

test "a job that an older version stored opens, and changes to it are saved" {
  tab = open_tab("/")
  tab.store(:local, "job", json.encode(stacked(2, ["2 | 1"])))
  tab.reload()
  tab.click("Add a trailer")
  tab.reload()
  expect layers(tab, 1) == "B2 | B1" and tab.count(css(".trailer")) == 2

  tab.store(:unsent, "job", `{"pieces": [`)
  tab.reload()
  expect tab.texts(css(".alert"))
    == ["The job that was saved in this browser can't be read, so this is an earlier one."]
}

test "an overweight trailer and a piece that's too long are counted on every screen" {
  var job = stacked(3, ["1 2", "3"])
  job.change_trailer(1, Trailer { max_weight: 299 })
  set_lengths(edit job, [10, 10, 14])
  tab = open_job(job)
  tab.click("Play unloading")
  expect tab.texts(css(".scoreboard .bad")) == ["Over limits 2 too heavy, long, high or crowded"]
}

test "a crowded layer counts once in Over limits, beside an overweight trailer" {
  var job = stacked(8, ["1 2 3 4 5 6 7 8"])
  set_lengths(edit job, [5; 8])
  set_weights(edit job, [1000; 8])
  tab = open_job(job)
  expect figures(tab).over_limits == "1"
    and tab.texts(css(".scoreboard .bad dt")) == ["Over limits"]

  set_weights(edit job, [3000; 8])
  store_job(tab, job)
  expect figures(tab).over_limits == "2"
}

test "the scoreboard counts every warning that's shown under a trailer" {
  tab = open_job(scattered(each<u32>(1, 2, 3), 2))
  expect figures(tab).over_limits == "{tab.count(css(".faults [data-flag=over_limit]"))}"
  expect figures(tab).long_on_short == "{tab.count(css(".faults [data-flag=long_on_short]"))}"
}

test "on every screen, a tooltip that the focus can't reach is also written out" {
  var job = stacked(3, ["2 | 1"])
  set_lengths(edit job, [10, 14])
  tab = open_job(job)
  out_of_reach = "[data-tip]:not(button)"
  expect tab.count(css(".piece {out_of_reach}")) == 4
  for stage in Stage.all {
    tab.click(stage.label)
    written = Flag.all.filter(flag => tab.is_visible(flag.meaning))
    not_written = written.map(flag => ":not([data-tip=\"{flag.meaning}\"])").join("")
    expect tab.count(css("{out_of_reach}{not_written}")) == 0
  }
}

test "every screen fits a phone" {
  tab = open_tab("/")
  tab.resize(390, 800)
  for stage in Stage.all {
    tab.click(stage.label)
    expect not tab.overflows_horizontally(css("html"))
  }
}

test "the four tabs are apart, and shown in full, in a narrow window" {
  tab = open_tab("/")
  for width in [320, 360, 390, 701] {
    tab.resize(width, 600)
    boxes = tab.bounding_boxes(css("[role=tab]"))
    expect boxes.size == 4 and boxes[0].x >= 0.0 and boxes[3].x + boxes[3].width <= F64(width)
    for at in 1..4 {
      expect boxes[at].x - boxes[at - 1].x - boxes[at - 1].width >= 10.0
    }

    expect not tab.overflows_horizontally(css("[role=tab], [role=tablist]"))
  }
}

// The top piece has three flags, which is the most that one can, and the longest mark. Its trailer
// draws the narrowest chips.
test "every flag is shown in full, on every screen and at any width" {
  var job = stacked(2, ["2 | 1"])
  job.change_trailer(1, Trailer { across: 4 })
  job.change_piece(1, "NORTHSTANDRAKER00012", 12_840.55, 14.475)
  tab = open_job(job)
  for stage in [Stage.pieces, Stage.loading] {
    tab.click(stage.label)
    for width in [320, 390, 600, 769, 1001, 1151, 1400, 1920] {
      tab.resize(width, 900)
      expect tab.count(css(".panel .flag")) == 4
      holders = ".flag, td:has(.flag), .piece:has(.flag)"
      expect (width, tab.overflows_horizontally(css(holders))) == (width, false)

      // A table that scrolls sideways would cut them off at its edge.
      panel = tab.bounding_box(css(".panel:has(.flag)"))
      for flag in tab.bounding_boxes(css(".panel .flag")) {
        expect flag.x + flag.width <= panel.x + panel.width
      }
    }
  }
}

test "clicking and typing at random never breaks the page" {
  set_time_limit(3m)
  tab = open_job(stacked(6, ["2 | 1 4", "5 | 3"]))
  tab.set_frame_rate(4)
  tab.run_random_steps(150)
}

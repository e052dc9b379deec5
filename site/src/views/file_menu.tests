import test_tabs { css, open_tab }
import ../browsing { Figures, figures, layers, open_file, open_job, pick, store_job, stored_job }
import ../rules/entry
import ../rules/helpers { stacked }

with test_tabs

test "a new job asks before it replaces someone's work, and starts with nothing on any screen" {
  tab = open_job(stacked(2, ["2 | 1"]))
  pick(tab, "New job")
  tab.click("Cancel")
  expect layers(tab, 1) == "B2 | B1"
  pick(tab, "New job")
  tab.click("Replace")
  expect figures(tab) == Figures {} and tab.is_visible("0 pieces, 0 kg")
  tab.click("Load trailers")
  expect tab.is_visible("Put some pieces on a trailer first.")
    and tab.is_visible("List some pieces first.")
  tab.click("Print sheets")
  expect tab.has_text(css(".empty"), "There are no sheets yet.")
  pick(tab, "Open the example")
  expect tab.is_visible("North stand")
}

test "a saved file opens in another browser" {
  office = open_job(stacked(3, ["3 | 1 2"]))
  pick(office, "Save to a file")
  saved = office.downloads()[0]
  expect saved.name == "Test.json"
  site = open_tab("/", browser: "site")
  open_file(site, saved.body)
  expect layers(site, 1) == "B3 | B1 B2" and site.count(css(".trailer")) == 1
}

// As it was saved before trailers had a layer limit.
const six_high = `{"name":"Old","site":{"bays":2,"ground":30.000,"overhang":0.500},"pieces":[`
  + `{"mark":"A","weight":1000.00,"length":6.000,"place":{"trailer":1,"layer":5}},`
  + `{"mark":"B","weight":1000.00,"length":6.000,"place":{"trailer":1,"layer":6}},`
  + `{"mark":"C","weight":1000.00,"length":6.000,"place":{"trailer":1,"layer":4}},`
  + `{"mark":"D","weight":1000.00,"length":6.000,"place":{"trailer":1,"layer":3}},`
  + `{"mark":"E","weight":1000.00,"length":6.000,"place":{"trailer":1,"layer":2}},`
  + `{"mark":"F","weight":1000.00,"length":6.000,"place":{"trailer":1,"layer":1}}],`
  + `"trailers":[[1,{"max_weight":22000.00,"max_length":13.600,"across":3}]]}`

test "a job from before layer limits opens as it was, with a limit of five" {
  tab = open_tab("/")
  if each(true, false) {
    open_file(tab, six_high)
  } else {
    tab.store(each(:local, :unsent), "job", six_high)
    tab.reload()
  }

  warning = "Trailer 1 has 6 layers, and its limit is 5."
  expect layers(tab, 1) == "B | A | C | D | E | F" and figures(tab).over_limits == "1"
  expect tab.texts(css("#trailer-1 .faults li")) == [warning]
  tab.click("Exchange A and B")
  expect layers(tab, 1) == "A | B | C | D | E | F"
  tab.click("Print sheets")
  expect tab.texts(css("#sheet-1 .faults li")) == [warning]
}

test "a trailer that's stacked too high counts once, by the limit that's in its form and sheet" {
  (limit, count) = each(("2", "1"), ("6", "0"))
  tab = open_tab("/")
  tab.store(:unsent, "job", six_high)
  tab.click("Edit trailer 1")
  expect tab.value("Layer limit") == "5"
  tab.type("Layer limit", limit)
  tab.click("Save")
  expect figures(tab).over_limits == count
  tab.click("Print sheets")
  expect tab.texts(css("#sheet-1 dl div")).last() == "Layer limit {limit}"
}

test "a file that isn't a job changes nothing" {
  tab = open_job(stacked(1, ["1"]))
  open_file(tab, `{"name": "Half a job"}`)
  expect tab.is_visible(`That file isn't a job, or it has been damaged ("site": is needed).`)
  tab.click("Cancel")
  expect layers(tab, 1) == "B1"
}

test "a file that breaks a rule for what's typed is refused, with the reason" {
  set_time_limit(2m)
  saved = json.encode(stacked(2, ["1", ""]))
  for (good, bad, reason) in [
    (`"B2"`, `""`, "Lift 2 in that file: Give the piece a mark, such as B-12."),
    (`"B2"`, `"b1"`, "Lift 2 in that file: There's already a piece marked B1."),
    ("[2,", "[-3,", "Trailers are numbered from 1, and that file has a trailer -3."),
  ] {
    tab = open_job(stacked(1, ["1"]))
    open_file(tab, saved.replace(good, bad))
    expect tab.texts(css(".alert")) == [reason]
    tab.click("Cancel")
    expect tab.is_disabled("Undo") and tab.count(css(".trailer")) == 1
    tab.close()
  }
}

test "a file may have a trailer with the largest number there is" {
  number = Int.max_value()
  tab = open_tab("/")
  open_file(
    tab,
    json.encode(stacked(1, ["1"]))
      .replace("[1,", "[{number},")
      .replace(`"trailer":1`, "\"trailer\":{number}"),
  )
  tab.click("Add a trailer")
  expect layers(tab, number) == "B1" and tab.count(css(".trailer")) == 2
  tab.click("Print sheets")
  expect tab.texts(css(".sheet h2")) == ["Trailer {number}"]
}

test "trailers that were set up before any piece was listed aren't replaced without asking" {
  tab = open_job(stacked(0, ["", "", ""]))
  pick(tab, "Open the example")
  expect tab.is_visible("Replace “Test”?")
  tab.click("Cancel")
  expect tab.count(css(".trailer")) == 3 and tab.is_visible("Test")
}

// A new job, with one thing done to it, for each part that a job has.
fn barely_begun() -> List<Job> {
  var jobs = List.filled(5, empty_job())
  jobs[0].name = "East stand"
  jobs[1].site.ground = 12
  jobs[2].add_trailer(Trailer {})
  jobs[3].change_trailer(1, Trailer { max_weight: 9000 })
  jobs[4].add_piece("B1", 100, 10)
  jobs
}

test "any work at all is asked about, by each way of replacing a job" {
  set_time_limit(2m)
  tab = open_tab("/")
  for job in barely_begun() {
    store_job(tab, job)
    for way in ["New job", "Open the example", "a file"] {
      if way == "a file" { open_file(tab, json.encode(stacked(1, []))) } else { pick(tab, way) }
      expect tab.is_visible("Replace “{job.name}”?")
      tab.click("Cancel")
      expect stored_job(tab) == job
    }
  }
}

test "saving a job that an older version let in says that its file won't open" {
  var job = stacked(1, [])
  job.add_piece("b1", 100, 10)
  tab = open_job(job)
  pick(tab, "Save to a file")
  expect tab.downloads().size == 1
  expect tab.is_visible(
    "That file won't open again, so mend this and save another. Lift 2 in that file: There's already a piece marked B1."
  )
}

test "a stored job whose marks differ only in their hyphens opens as it is, but its file won't" {
  var job = stacked(0, [])
  for mark in ["B-2", "B\u{2011}2"] { job.add_piece(mark, 1000, 6) }
  tab = open_job(job)
  expect tab.texts(css("#unloaded strong")) == ["B-2", "B\u{2011}2"]
  pick(tab, "Save to a file")
  expect tab.is_visible(
    "That file won't open again, so mend this and save another. Lift 2 in that file: There's already a piece marked B-2."
  )
}

test "a saved file comes with a warning just when it won't open" {
  saved = json.encode(stacked(2, ["1", ""]))
  (good, other) = each(
    (`"B2"`, `"B3"`),
    (`"B2"`, `"b2"`),
    (`"B2"`, `""`),
    (`"B2"`, `"B1 "`),
    (`"B2"`, json.encode("B".repeat(21))),
    (`"Test"`, json.encode("N".repeat(81))),
    ("[2,", "[0,"),
  )
  tab = open_job(json.decode<Job>(saved.replace(good, other)))
  pick(tab, "Save to a file")
  opens = entry.problem_in(() => _ = job_file.read(tab.downloads()[0].body.utf8_lossy())) is none
  expect tab.has_text(css("body"), "won't open again") == not opens
}

import test_tabs { BrowserTab, css, open_tab }
import ../browsing { figures, open_job, stored_job }
import ../rules/helpers { stacked }

with test_tabs

fn add(tab: BrowserTab, mark: Str, weight: Str, length: Str) {
  tab.type("Piece mark", mark)
  tab.type("Weight in kg", weight)
  tab.type("Length in m", length)
  tab.press("enter")
}

test "the list shows each piece, where it rides, and the total weight" {
  tab = open_job(stacked(3, ["", "2 | 1"]))
  tab.click("List pieces")
  expect tab.texts(css("tbody tr"))
    == ["B1 1 100 kg 10 m 2 1 Buried", "B2 2 200 kg 10 m 2 2 Set down", "B3 3 300 kg 10 m Unloaded"]
  expect tab.is_visible("3 pieces, 600 kg")
}

test "a new piece is lifted last, and is unloaded" {
  tab = open_job(stacked(1, ["1"]))
  tab.click("List pieces")
  add(tab, "r-7", "1,840.5", "11.5")
  expect tab.texts(css("tbody tr"))[1] == "R-7 2 1,840.5 kg 11.5 m Unloaded"
  expect figures(tab).unloaded == "1"
    and tab.is_focused("Piece mark")
    and tab.value("Piece mark") == ""
}

test "a mistake is explained, and what was typed stays" {
  tab = open_job(stacked(1, []))
  tab.click("List pieces")
  add(tab, "b1", "100", "5")
  expect tab.is_visible("There's already a piece marked B1.")
  add(tab, "B2", "", "5")
  expect tab.is_visible("The weight has to be from 0.01 to 500,000 kg, written like 1,840.5.")
  expect tab.value("Piece mark") == "B2"
    and tab.is_visible("1 piece, 100 kg")
    and tab.is_disabled("Undo")
}

test "a pasted list is added after its mistake is mended, as one step" {
  tab = open_job(stacked(1, []))
  tab.click("List pieces")
  tab.click("Paste a list")
  tab.type(css("textarea"), "C1\t250\t6\nC2\t75")
  tab.click("Add pieces")
  expect tab.has_text(css("[role=alert]"), "Line 2:")
  tab.type(css("textarea"), "C1\t250\t6\nC2\t75\t3")
  tab.click("Add pieces")
  expect tab.texts(css("tbody tr"))[1..] == ["C1 2 250 kg 6 m Unloaded", "C2 3 75 kg 3 m Unloaded"]
  tab.click("Undo")
  expect tab.is_visible("1 piece, 100 kg")
}

test "both of RAK-2's flags fit in a window 1,400 px wide" {
  tab = open_tab("/")
  tab.resize(1400, 900)
  tab.click("List pieces")
  cell = css("td:has(.flag + .flag)")
  expect tab.count(cell) == 1 and not tab.overflows_horizontally(cell)
}

test "a mark that an older version let in is still taken, however it's spelled or entered" {
  (older, typed) = each(("B\u{2011}2", "B\u{2011}2"), ("B\u{2011}2", "B-2"), ("b-2\u{1d}", "B-2"))
  var job = stacked(1, [])
  job.add_piece(older, 1000, 6)
  tab = open_job(job)
  tab.click("List pieces")
  taken = "There's already a piece marked B-2."
  add(tab, typed, "1000", "6")
  expect tab.texts(css(".alert")) == [taken]

  tab.click("Paste a list")
  tab.type(css("textarea"), "{typed}, 1000, 6")
  tab.click("Add pieces")
  expect tab.texts(css("dialog .alert")) == ["Line 1: {taken}"]
  tab.click("Cancel")

  tab.click("Edit B1")
  tab.type(css("#mark"), typed)
  tab.click("Save")
  expect tab.texts(css("dialog .alert")) == [taken] and stored_job(tab) == job
}

const full = "A job can have at most 600 pieces. Start another for the rest."

test "a full job refuses a mark as taken if it is, and otherwise for being full" {
  set_time_limit(2m)
  tab = open_job(stacked(600, []))
  tab.click("List pieces")
  for (mark, problem) in [("b1", "There's already a piece marked B1."), ("N1", full)] {
    add(tab, mark, "1000", "6")
    expect tab.texts(css(".alert")) == [problem]
  }
}

test "so does a pasted line that would overfill a job, and the lines before it aren't added" {
  set_time_limit(2m)
  job = stacked(599, [])
  tab = open_job(job)
  tab.click("List pieces")
  tab.click("Paste a list")
  for (mark, problem) in [
    ("N2", full),
    ("b1", "There's already a piece marked B1."),
    ("n1", "There's already a piece marked N1."),
  ] {
    tab.type(css("textarea"), "N1, 1000, 6\n{mark}, 1000, 6")
    tab.click("Add pieces")
    expect tab.texts(css("dialog .alert")) == ["Line 2: {problem}"] and stored_job(tab) == job
  }
}

import test_tabs { css }
import ../browsing { open_job }
import ../rules/helpers { set_lengths, stacked }

with test_tabs

test "a sheet lists its trailer from the deck up, with its figures and its warnings" {
  var job = stacked(6, ["2 | 5 3", "", "1 4"])
  set_lengths(edit job, [10, 12.5])
  tab = open_job(job)
  tab.click("Print sheets")
  expect tab.texts(css(".sheet h2")) == ["Trailer 1", "Trailer 3", "Unloaded"]
  expect tab.texts(css("#sheet-1 dd")) == ["2 of 2", "3", "1,000 kg", "22,000 kg", "13.6 m", "5"]
  expect tab.texts(css("#sheet-1 tbody tr"))
    == ["1 B3 3 10 m 300 kg", "1 B5 5 10 m 500 kg", "2 B2 2 12.5 m 200 kg"]
  expect tab.count(css("#sheet-1 .faults li")) == 1 and tab.texts(css("#sheet-3 dd"))[0] == "1 of 2"
  expect tab.texts(css("#sheet-unloaded tbody tr")) == ["B6 6 10 m 600 kg"]
  expect tab.is_visible("Not on any trailer: 1 piece, 600 kg.")
}

test "a long load is all on its sheet" {
  tab = open_job(stacked(30, [List.filled_by(30, i => "{i + 1}").join(" ")]))
  tab.click("Print sheets")
  expect tab.count(css("#sheet-1 tbody tr")) == 30
}

test "one sheet can be printed, with nothing else on the paper" {
  tab = open_job(stacked(3, ["1", "2"]))
  tab.click("Print sheets")
  tab.type("Sheets to print", "Trailer 2")
  expect tab.is_visible("Buried pieces") and tab.is_visible("Print")
  tab.set_printing(true)
  expect tab.texts(css("h2")) == ["Trailer 2"]
  expect not tab.is_visible("Buried pieces") and not tab.is_visible("Print")
}

// A sheet of more than 16 pieces runs onto a second page, where only the table's head is repeated.
test "a sheet's second page says which trailer it's for" {
  tab = open_job(stacked(18, ["", List.filled_by(18, i => "{i + 1}").join(" ")]))
  tab.click("Print sheets")
  expect tab.has_text(css("#sheet-2 thead"), "trailer 2")
}

test "each part of a sheet that a page can begin with names its trailer" {
  tab = open_job(stacked(4, ["1", "", "2 | 3"]))
  tab.click("Print sheets")
  for part in ["header", "thead", "footer"] {
    for sheet, name in ["trailer 1", "trailer 3"] {
      expect tab.texts(css(".sheet {part}"))[sheet].lower_ascii().contains(name)
    }
  }

  expect not tab.has_text(css("#sheet-unloaded thead"), "trailer")
}

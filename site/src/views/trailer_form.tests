import test_tabs { css, open_tab }
import ../browsing { figures, layers, open_job }
import ../rules/helpers { stacked }

with test_tabs

test "lowering a trailer's limits flags its load, and a new trailer takes after the last" {
  tab = open_job(stacked(2, ["1 2"]))
  tab.click("Edit trailer 1")
  tab.type("Weight limit in kg", "0")
  tab.click("Save")
  expect tab.has_text(css("[role=alert]"), "The weight limit has to be")
  tab.type("Weight limit in kg", "250")
  tab.type("Length limit in m", "12")
  tab.type("Pieces side by side in a layer", "1")
  tab.click("Save")
  expect tab.texts(css(".faults li")) == [
    "Trailer 1 is 50 kg over its limit of 250 kg.",
    "Layer 1 of trailer 1 has 2 pieces, and room for 1.",
  ]
  tab.click("Add a trailer")
  expect tab.texts(css(".weight p")) == ["300 kg of 250 kg", "0 kg of 250 kg"]
  expect tab.has_text(css("#trailer-2"), "12 m deck")
}

test "removing a trailer leaves its pieces unloaded" {
  tab = open_job(stacked(3, ["1 | 2", "3"]))
  tab.click("Edit trailer 1")
  tab.click("Remove trailer")
  expect tab.texts(css("#unloaded strong")) == ["B1", "B2"] and figures(tab).unloaded == "2"
  expect tab.texts(css(".trailer h2")) == ["Trailer 2"] and layers(tab, 2) == "B3"
}

test "saving a length limit doesn't put back a weight limit that another tab has lowered" {
  first = open_job(stacked(2, ["1 2"]))
  second = open_tab("/")
  first.click("Edit trailer 1")
  second.click("Edit trailer 1")
  second.type("Weight limit in kg", "250")
  second.click("Save")
  first.type("Length limit in m", "12")
  first.click("Save")
  expect second.texts(css(".weight p")) == ["300 kg of 250 kg"]
  expect second.is_visible("12 m deck")
}

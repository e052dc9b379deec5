// What every form has to do when another tab changes the job while it's open.
import test_tabs { BrowserTab, css, open_tab }
import ../browsing { open_job, store_job, stored_job }
import ../rules/helpers { stacked }

with test_tabs

// The button that opens a form, its stage, and something new to put in each of its fields.
data Form { stage: Text, button: Text, entries: List<(Text, Text)> }

const forms = [
  Form {
    stage: "Load trailers",
    button: "Edit trailer 1",
    entries: [
      ("Weight limit in kg", "250"),
      ("Length limit in m", "12"),
      ("Pieces side by side in a layer", "2"),
      ("Layer limit", "12"),
    ],
  },
  Form {
    stage: "Load trailers",
    button: "Job and site",
    entries: [("Job name", "East"), ("#bays", "1"), ("#ground", "8"), ("#overhang", "0")],
  },
  Form {
    stage: "List pieces",
    button: "Edit B1",
    entries: [("#turn", "2"), ("#weight", "950"), ("#length", "4"), ("Place", "Unloaded")],
  },
]

fn save(tab: BrowserTab, entries: [(Text, Text)]) {
  for (field, text) in entries {
    tab.type(if field.starts_with("#") { css(field) } else { field }, text)
  }

  tab.click("Save")
}

test "two tabs that change different fields of a form end up with all of the changes" {
  set_time_limit(3m)
  form = forms[each(0..forms.size)]
  start = stacked(2, ["1 2"])
  (first, second) = (open_job(start), open_tab("/"))
  for tab in [first, second] { tab.click(form.stage) }
  first.click(form.button)

  // The mark says which piece a form is for, so it's the one field that's left out.
  expect first.count(css("dialog :is(input, select):not(#mark)")) == form.entries.size
  save(first, form.entries)
  expected = stored_job(first)
  expect expected is some(job) and job != start

  for entry in form.entries {
    store_job(first, start)
    for tab in [first, second] { tab.click(form.button) }
    save(second, [entry])
    save(first, form.entries.filter(other => other != entry))
    expect stored_job(first) == expected
  }
}

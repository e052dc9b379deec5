// Steps that the page's tests share.
import json
import test_tabs { BrowserTab, becomes_true, css, open_tab }
import ./rules/job { Job }

pub fn open_job(job: Job) -> BrowserTab {
  tab = open_tab("/")
  store_job(tab, job)
  tab.reload()
  tab
}

// Changes the browser's job, as another tab would.
pub fn store_job(tab: BrowserTab, job: Job) { tab.store(:unsent, "job", json.encode(job)) }

pub fn stored_job(tab: BrowserTab) -> Job? { json.try_decode<Job>(try tab.stored(:unsent, "job")) }

// Picks an item of the File menu.
pub fn pick(tab: BrowserTab, item: Str) {
  tab.click("File")
  tab.click(item)
}

pub fn open_file(tab: BrowserTab, contents: [u8]) {
  tab.add_file("job.json", "application/json", contents)
  pick(tab, "Open a file…")
  tab.drop_files(css(".drop-zone"), ["job.json"])
}

pub const box = "Only unloaded pieces"

pub fn open_ticked(job: Job) -> BrowserTab {
  tab = open_job(job)
  tab.click(box)
  tab
}

pub fn wait_for_planning(tab: BrowserTab) {
  expect becomes_true(1m, () => tab.count(css(".planning")) == 0)
}

pub fn plan(tab: BrowserTab) {
  tab.click("Plan clean loads")
  wait_for_planning(tab)
}

// The scoreboard's six figures, as they're shown. `Figures {}` is a plan with nothing wrong.
pub data Figures {
  buried: Text = "0",
  extra_lifts: Text = "0",
  ground: Text = "0 m",
  long_on_short: Text = "0",
  unloaded: Text = "0",
  over_limits: Text = "0",
}

pub fn figures(tab: BrowserTab) -> Figures {
  shown = tab.texts(css(".scoreboard .figure"))
  [buried, extra_lifts, ground, long_on_short, unloaded, over_limits] =
    shown else panic("the scoreboard has six figures")
  Figures { buried, extra_lifts, ground, long_on_short, unloaded, over_limits }
}

// The marks on a trailer's card from the top down, as in "B1 | B2 B3".
pub fn layers(tab: BrowserTab, trailer: Int) -> Text {
  var rows = List<Text>()
  for layer in reverse 1..=tab.count(css("#trailer-{trailer} .layer-number")) {
    rows.push(tab.texts(css("[aria-label='Trailer {trailer}, layer {layer}'] strong")).join(" "))
  }

  rows.join(" | ")
}

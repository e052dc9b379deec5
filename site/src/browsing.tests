// Steps that the page's tests share.
import json
import test_tabs { BrowserTab, css, open_tab }
import ./rules/job { Job }

pub fn open_job(job: Job) -> BrowserTab {
  tab = open_tab("/")
  tab.store(:local, "job", json.encode(job))
  tab.reload()
  tab
}

// The buried pieces, extra lifts, ground space, long beams on short ones and unloaded pieces.
pub fn figures(tab: BrowserTab) -> List<Text> { tab.texts(css(".scoreboard .figure")) }

// Steps and questions that the page tests share.
import json
import test_tabs { BrowserTab, css, open_blank_tab }
import ./rules/plan { Plan }

pub fn open_with(plan: Plan) -> BrowserTab {
  tab = open_blank_tab()
  tab.store(:local, "plan", json.encode(plan))
  tab.visit("/")
  tab
}

pub fn choose(tab: BrowserTab, item: Str) {
  tab.click("Job")
  tab.click(item)
}

pub fn flags_on(tab: BrowserTab) -> List<Text> { tab.texts(css(".flag p")) }
pub fn angles_on(tab: BrowserTab) -> List<Text> { tab.texts(css(".angle")) }

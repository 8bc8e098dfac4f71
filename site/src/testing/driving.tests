// Steps and questions that the page tests share.
import json
import test_tabs { BrowserTab, css, open_blank_tab }
import ../rules/plan { Plan }
import ./plans { sketch }

pub const hang_field = "Hangs below the largest pipe's top"

pub fn open_with(plan: Plan) -> BrowserTab {
  tab = open_blank_tab()
  tab.store(:local, "plan", json.encode(plan))
  tab.visit("/")
  tab
}

pub fn sheets_of(plan: Plan) -> BrowserTab {
  tab = open_with(plan)
  tab.click("Bend sheets")
  tab
}

pub fn choose(tab: BrowserTab, item: Str) {
  tab.click("Job")
  tab.click(item)
}

pub fn flags_on(tab: BrowserTab) -> List<Text> { tab.texts(css(".flag p")) }
pub fn angles_on(tab: BrowserTab) -> List<Text> { tab.texts(css(".angle")) }
pub fn selection_on(tab: BrowserTab) -> Text { tab.texts(css("#selection h2"))[0] }

// These read the bend sheets.
pub fn alerts_on(tab: BrowserTab) -> List<Text> { tab.texts(css(".alert")) }
pub fn pieces_on(tab: BrowserTab) -> List<Text> { tab.texts(css(".piece")) }
pub fn totals_on(tab: BrowserTab) -> List<Text> { tab.texts(css(".run-sheet > header span")) }

// Each piece's length, and then its marks.
pub fn figures_on(tab: BrowserTab) -> Text { tab.texts(css(".label b, .marks b")).join(" ") }

// Places on the plan are in inches.
pub fn point(tab: BrowserTab, x: Int, y: Int) { tab.point_at(css("#plan"), F64(x), F64(y)) }

pub fn start_drag(tab: BrowserTab, from: (Int, Int), to: (Int, Int)) {
  point(tab, from.0, from.1)
  tab.pointer_down()
  point(tab, to.0, to.1)
}

pub fn drag(tab: BrowserTab, from: (Int, Int), to: (Int, Int)) {
  start_drag(tab, from, to)
  tab.pointer_up()
}

pub fn click_at(tab: BrowserTab, x: Int, y: Int) { drag(tab, (x, y), (x, y)) }

pub fn tap_at(tab: BrowserTab, x: Int, y: Int) {
  tab.finger_down(css("#plan"), F64(x), F64(y))
  tab.finger_up()
}

pub fn saved_plan(tab: BrowserTab) -> Plan {
  json.try_decode<Plan>(tab.stored(:local, "plan") else "") else panic("no plan is saved")
}

pub fn saved_route(tab: BrowserTab) -> Text { sketch(saved_plan(tab).route) }

pub fn enter(tab: BrowserTab, field: Str, text: Str) {
  tab.type(field, text)
  tab.press("enter")
}

pub fn unfold(tab: BrowserTab, title: Str) { tab.click(css("summary h2", text: title)) }

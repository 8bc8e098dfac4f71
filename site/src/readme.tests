// README.md's first job, step by step. If this changes, so does that.
import test_tabs { BrowserTab, css, open_tab }
import ./testing/driving { choose, click_at, enter, flags_on, hang_field }

with test_tabs

fn place(tab: BrowserTab, left: Str, top: Str) {
  enter(tab, "From left", left)
  enter(tab, "From top", top)
}

test "README.md's first job gets its marks, wherever its boxes are first put" {
  (first, second) = each(((40, 40), (300, 160)), ((110, 90), (170, 140)))
  tab = open_tab("/")
  choose(tab, "New ceiling")
  for _ in 0..2 { tab.click("Remove pipe 1") }
  click_at(tab, first.0, first.1)
  click_at(tab, second.0, second.1)
  click_at(tab, first.0, first.1)
  place(tab, "2'", "2'")
  click_at(tab, second.0, second.1)
  place(tab, "5'", "12'")

  tab.click("Beam")
  tab.click("Put one in the middle")
  place(tab, "0", "7'")
  enter(tab, "Width", "30'")
  enter(tab, "Depth", "10")
  expect flags_on(tab) == ["Leg 2 runs into Beam 1."]

  tab.click("Go under Beam 1")
  enter(tab, hang_field, "7")
  expect tab.is_visible("Ready to bend") and tab.texts(css(".total")) == ["210° of 360°"]

  tab.click("Bend sheets")
  expect tab.is_enabled("Print")
  expect tab.texts(css(".piece .label"))
    == [`A1-1 Cut 118 13/16"`, `A1-2 Cut 33 1/8"`, `A2-1 Cut 114 1/8"`, `A2-2 Cut 33 1/16"`]
  expect tab.texts(css(".pipe-1 .step"))[0] == `90° right 26 13/16" 30° 30 3/4" 30° 34 11/16" 30°`
  expect tab.texts(css(".pipe-2 .step")) == [
    `90° right 26 1/16" 90°`,
    `Roll a quarter turn counterclockwise, then 30° down 69 7/8" 30°`,
    `Roll over, then 30° up 85 13/16" 30°`,
    `30° up 100 3/16" 30°`,
    `30° down 2" 30°`,
  ]
}

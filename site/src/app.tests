import test_tabs { css, open_tab }
import ./testing/driving { choose, flags_on, open_with }
import ./testing/plans { elbow }

with test_tabs

test "the first screen draws the sample's pipes, boxes and angles" {
  tab = open_tab("/")
  expect tab.count(css(".tube")) == 8
  expect tab.texts(css(".access-box")) == ["A", "B", "C"]
  expect tab.texts(css(".angle")) == ["90°", "90°", "30°", "30°", "90°", "45°", "45°"]
}

test "the plan is kept after a reload, and opening another can be undone" {
  tab = open_with(elbow())
  expect tab.is_disabled("Undo")
  choose(tab, "Corridor, with ducts in the way")
  tab.click("Replace it")
  tab.click("Undo")
  expect tab.texts(css(".total")) == ["90° of 360°"]
  tab.click("Redo")
  tab.reload()
  expect flags_on(tab) == ["Leg 1 runs into Duct 1.", "Leg 1 runs into Duct 2."]
}

test "Undo doesn't erase what another tab has done" {
  (first, second) = (open_tab("/"), open_tab("/"))
  choose(first, "Corridor, with ducts in the way")
  choose(second, "Plant room, with too many bends")
  expect first.is_disabled("Undo") and first.is_visible("1 flag")
}

test "every screen fits a phone" {
  tab = open_tab("/")
  tab.resize(360, 740)
  tab.focus("Duct 1")
  for screen in ["Plan", "Bend sheets", "Materials"] {
    tab.click(screen)
    expect not tab.overflows_horizontally(css("html"))
  }

  expect not tab.overflows_horizontally(css(".order, .boxes"))
}

test "the sheets for saddles fit a phone" {
  tab = open_tab("/")
  choose(tab, "Warehouse, with wall-to-wall beams")
  tab.resize(360, 740)
  tab.click("Bend sheets")
  expect tab.count(css(".profile")) == 2 and not tab.overflows_horizontally(css("html"))
}

test "a printed sheet has its marks, and none of the page's controls" {
  tab = open_with(elbow())
  tab.click("Bend sheets")
  expect tab.is_visible("Print") and tab.is_visible("Job")
  tab.set_printing(true)
  expect tab.texts(css(".marks li")) == [`92" 90°`]
  expect not tab.is_visible("Print") and not tab.is_visible("Job")
}

test "random clicks and keys never break the page" {
  set_time_limit(2m)
  open_tab("/").run_random_steps(80)
}

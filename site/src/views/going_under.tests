// Choosing to go under a beam or a duct.
import test_tabs { BrowserTab, css }
import ../rules/plan { Plan }
import ../testing/driving { drag, enter, flags_on, hang_field, open_with, saved_plan, start_drag }
import ../testing/plans { across, beam_at, obstacle }

with test_tabs

fn blocked() -> Plan { across(144, [obstacle(:beam, 80, 0, 10, 216)]) }

fn total(tab: BrowserTab) -> Text { tab.texts(css(".total b")).join(" ") }

test "a clash's flag leads to the hang, and stays until that's entered" {
  tab = open_with(blocked())
  tab.click("Go under Beam 1")
  expect tab.is_focused(hang_field)
    and tab.value(hang_field) == ""
    and tab.value("Saddle angle") == "thirty"
  expect flags_on(tab) == ["Leg 1 runs into Beam 1."] and total(tab) == "0°"

  // It leads back there from another part.
  tab.focus("Box A")
  tab.click("Go under Beam 1")
  expect tab.is_focused(hang_field)
  enter(tab, hang_field, "7")
  expect tab.is_visible("Ready to bend") and total(tab) == "120°"
  expect tab.texts(css(".facts")) == [`4 bends · 1 piece · longest pipe 9' 8 1/16"`]
  expect tab.count(css(".gauge span")) == 4
}

test "a hang is from 1/4\" to 4'" {
  (typed, kept) = each(("0", ""), ("3/16", ""), ("49", ""), ("1/4", `1/4"`), ("48", "4'"))
  tab = open_with(blocked())
  tab.click("Go under Beam 1")
  enter(tab, hang_field, typed)
  expect tab.value(hang_field) == kept
    and (saved_plan(tab).obstacles[0].hang is none) == (kept == "")
  expect tab.is_visible("“{hang_field}” wasn't changed. Enter a length from 1/4\" to 4'.")
    == (kept == "")
}

test "each choice for going under is saved, and is one step for Undo" {
  tab = open_with(blocked())
  tab.focus("Beam 1")
  tab.type("Pipes go", "under")
  enter(tab, hang_field, "7")
  tab.type("Saddle angle", "45° bends")
  expect total(tab) == "180°"
  tab.click("Undo")
  expect total(tab) == "120°" and tab.value("Saddle angle") == "thirty"
  tab.click("Undo")
  expect total(tab) == "0°" and tab.value(hang_field) == ""
  tab.click("Undo")
  expect saved_plan(tab) == blocked() and tab.is_disabled("Undo")
  for _ in 0..3 { tab.click("Redo") }
  tab.reload()
  expect saved_plan(tab).obstacles == [beam_at(80, angle: :forty_five)] and total(tab) == "180°"
}

test "going round again brings the clash back, and remembers the hang" {
  tab = open_with(across(144, [beam_at(80)]))
  tab.focus("Beam 1")
  tab.type("Pipes go", "round")
  expect flags_on(tab) == ["Leg 1 runs into Beam 1."] and tab.count(css("#hang")) == 0
  tab.click("Go under Beam 1")
  expect tab.is_focused(hang_field) and tab.value(hang_field) == `7"` and flags_on(tab).is_empty()
}

test "the keyboard reaches each field for going under, and an arrow there doesn't move the beam" {
  tab = open_with(across(144, [beam_at(80)]))
  tab.press_in("Beam 1", "enter")
  for _ in 0..5 { tab.press("tab") }
  for control in ["Pipes go", hang_field, "Saddle angle"] {
    tab.press("tab")
    expect tab.is_focused(control)
  }

  tab.press("down")
  expect saved_plan(tab).obstacles == [beam_at(80, angle: :forty_five)]
  tab.press("backspace")
  expect saved_plan(tab).obstacles.size == 1
}

test "on a phone, the button for going under brings the hang's field into view" {
  tab = open_with(blocked())
  tab.resize(360, 480)
  tab.tap("Go under Beam 1")
  box = tab.bounding_box(hang_field)
  expect tab.is_focused(hang_field) and 0.0 <= box.y and box.y + box.height <= 480.0
  expect not tab.overflows_horizontally(css("html"))
}

test "a saddle follows a drag, before it ends" {
  tab = open_with(across(144, [beam_at(80)]))
  start_drag(tab, (85, 150), (49, 150))
  expect tab.has_text(css(".flag"), "more room beside Box A")
  tab.pointer_up()
  drag(tab, (49, 150), (205, 150))
  expect total(tab) == "0°"
  start_drag(tab, (144, 72), (300, 72))
  expect total(tab) == "120°" and flags_on(tab).is_empty()
}

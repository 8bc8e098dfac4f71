import test_tabs { css, open_tab }
import ../testing/driving {
  angles_on, choose, click_at, drag, open_with, point, saved_plan, saved_route, start_drag,
}
import ../testing/plans { elbow, obstacle, straight }

with test_tabs

test "a new ceiling asks for two boxes, and joins them" {
  tab = open_tab("/")
  choose(tab, "New ceiling")
  expect tab.is_visible("Click where the pipes start.") and not tab.is_visible("Ready to bend")
  click_at(tab, 40, 40)
  expect tab.is_visible("Now click where they end.")
  click_at(tab, 300, 160)
  expect saved_route(tab) == "[40 40] (300 40) [300 160]"
  expect tab.is_visible("Ready to bend") and tab.attribute("Move", "aria-pressed") == "true"
}

test "a box that's put on the route splits the run" {
  tab = open_with(elbow())
  tab.press("x")
  click_at(tab, 70, 21)
  expect tab.texts(css(".run-title")) == ["Run A–B 0° of 360°", "Run B–C 90° of 360°"]
}

test "a beam is drawn by a drag, even one that starts on the pipes, and a duct by a click" {
  tab = open_with(straight())
  tab.click("Beam")
  drag(tab, (100, 100), (112, 10))
  tab.click("Duct")
  click_at(tab, 300, 100)
  expect saved_plan(tab).obstacles
    == [obstacle(:beam, 100, 10, 12, 90), obstacle(:duct, 288, 64, 24, 72)]
  expect saved_route(tab) == "[20 100] [220 100]"
}

test "things can be placed and removed without a pointer" {
  tab = open_with(straight())
  tab.press("d")
  tab.click("Put one in the middle")
  tab.press("right")
  expect saved_plan(tab).obstacles == [obstacle(:duct, 169, 72, 24, 72)]
  tab.press("delete")
  tab.press("delete")
  expect saved_plan(tab) == straight()
  tab.press("ctrl+z")
  expect tab.is_visible("Duct 1")
}

test "Escape cancels a drag, and the rest of that drag does nothing" {
  tab = open_with(straight())
  start_drag(tab, (70, 100), (70, 130))
  tab.press("escape")
  point(tab, 70, 150)
  tab.pointer_up()
  expect angles_on(tab).is_empty() and tab.is_disabled("Undo")
}

test "Delete in the middle of a drag removes the part, and the drag doesn't bring it back" {
  tab = open_with(elbow())
  start_drag(tab, (120, 20), (150, 50))
  tab.press("delete")
  point(tab, 160, 60)
  tab.pointer_up()
  expect saved_route(tab) == "[20 20] [120 100]"
}

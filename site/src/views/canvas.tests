import test_tabs { BrowserTab, css, open_tab }
import ../rules/geometry { Point }
import ../rules/plan { Plan }
import ../rules/route { Node }
import ../testing/driving {
  angles_on, choose, click_at, drag, flags_on, open_with, point, saved_plan, saved_route,
  selection_on, start_drag,
}
import ../testing/plans { elbow, obstacle, plan_of, straight, through }

with test_tabs

fn blocked() -> Plan {
  Plan { ..straight(), obstacles: [obstacle(:duct, 110, 60, 20, 45)] }
}

test "dragging a run sideways takes it round a duct, as one step for Undo" {
  tab = open_with(blocked())
  expect flags_on(tab) == ["Leg 1 runs into Duct 1."] and tab.count(css(".alarm")) == 1
  start_drag(tab, (70, 100), (70, 130))
  point(tab, 70, 115)
  expect angles_on(tab) == ["30°", "30°", "30°", "30°"] and flags_on(tab).is_empty()
  tab.pointer_up()
  expect saved_route(tab) == "[20 100] (31.1 100) (57.1 115) (182.9 115) (208.9 100) [220 100]"
  expect tab.is_focused("Leg 3")
  tab.click("Undo")
  expect saved_plan(tab) == blocked() and tab.is_disabled("Undo")
}

test "a corner that's dragged too near a box leaves the run with no pipes, and says why" {
  tab = open_with(elbow(sizes: [:three]))
  drag(tab, (120, 20), (29, 20))

  // The leg is 9" long. It needs 4" for the box, 2" for the connector and 4.9" for the curve.
  expect flags_on(tab) == [`Leg 1 is 1 15/16" too short for what's at its ends.`]
  expect tab.count(css(".tube")) == 0 and tab.count(css(".unbuilt")) == 1
}

test "a selected leg has a handle that pulls out a new bend" {
  tab = open_with(straight())
  click_at(tab, 60, 100)
  drag(tab, (120, 100), (121, 199))
  expect angles_on(tab) == ["90°"] and tab.is_focused("Bend 1")
}

test "an obstacle is moved by its body, and resized by its corners" {
  tab = open_with(blocked())
  drag(tab, (120, 70), (150, 30))
  drag(tab, (160, 65), (200, 50))
  expect saved_plan(tab).obstacles == [obstacle(:duct, 140, 20, 60, 30)]
}

test "the arrow keys move what has the focus, by an inch or a foot" {
  tab = open_with(elbow())
  tab.press_in("Box B", "right")
  tab.press("shift+down")
  expect saved_route(tab) == "[20 20] (121 20) [121 112]"
}

test "a click selects a part without changing it, and a click on the ceiling clears that" {
  tab = open_with(elbow())
  click_at(tab, 120, 20)
  expect tab.attribute("Bend 1", "aria-pressed") == "true" and tab.is_disabled("Undo")
  click_at(tab, 250, 150)
  expect tab.attribute("Bend 1", "aria-pressed") == "false"
}

test "a touch that's interrupted changes nothing" {
  tab = open_with(straight())
  tab.finger_down(css("#plan"), 70.0, 100.0)
  tab.finger_move(css("#plan"), 70.0, 130.0)
  expect angles_on(tab).size == 4
  tab.cancel_touch()
  expect angles_on(tab).is_empty() and tab.is_disabled("Undo")
}

test "a second finger turns a drag into a pinch" {
  tab = open_with(straight())
  tab.finger_down(css("#plan"), 70.0, 100.0)
  tab.finger_move(css("#plan"), 70.0, 130.0)
  tab.finger_down(css("#plan"), 150.0, 150.0, finger: 2)
  tab.finger_move(css("#plan"), 200.0, 170.0, finger: 2)
  tab.finger_up()
  tab.finger_up(finger: 2)
  expect saved_plan(tab) == straight() and tab.is_enabled("Zoom out")
}

test "a drag is dropped if another tab changes the plan under it" {
  (tab, other) = (open_with(straight()), open_tab("/"))
  start_drag(tab, (70, 100), (70, 130))
  choose(other, "Plant room, with too many bends")
  other.click("Replace it")
  point(tab, 70, 140)
  tab.pointer_up()
  expect saved_plan(tab).name == "Plant room" and tab.is_disabled("Undo")
}

test "a drag lands in the right place when the plan is zoomed" {
  tab = open_with(straight())
  tab.click("Zoom in")
  drag(tab, (220, 100), (180, 100))
  expect saved_route(tab) == "[20 100] [180 100]"
}

test "leaving the plan in the middle of a drag drops it, and the next drag works" {
  tab = open_with(straight())
  tab.finger_down(css("#plan"), 70.0, 100.0)
  tab.finger_move(css("#plan"), 70.0, 130.0)
  tab.press_in("Plan", "right")
  tab.finger_up()
  expect tab.is_visible("0° of bend")
  tab.click("Plan")
  drag(tab, (220, 100), (180, 100))
  expect saved_route(tab) == "[20 100] [180 100]"
}

test "a bend snaps to a usual angle unless Shift is held" {
  tab = open_with(elbow())
  drag(tab, (120, 20), (42, 22))
  expect saved_route(tab) == "[20 20] (40 20) [120 100]"
  tab.key_down("shift")
  drag(tab, (40, 20), (44, 23))
  expect saved_route(tab) == "[20 20] (44 23) [120 100]"
}

fn is_in_view(tab: BrowserTab, at: Point) -> Bool {
  numbers =
    (tab.attribute(css("#plan"), "viewBox") else "").words().list().filter_map(it => it.to_float())
  [left, top, width, height] = numbers else panic("a viewBox has four numbers")
  left <= at.x <= left + width and top <= at.y <= top + height
}

test "a bend that a slide pushes through the top wall stays in view" {
  tab = open_tab("/")
  drag(tab, (161, 150), (67, 13))
  nodes = saved_plan(tab).route.nodes
  expect nodes.any(node => node.at.y < -50.0) and nodes.all(node => is_in_view(tab, node.at))
}

test "a bend that's past any wall can be seen, and dragged back" {
  (x, y) = each((-90, 50), (120, -90), (450, 50), (120, 300))
  tab = open_with(plan_of([
    Node.box(20.0, 20.0),
    Node.corner(F64(x), F64(y)),
    Node.box(140.0, 100.0),
  ]))
  expect is_in_view(tab, Point { x: F64(x), y: F64(y) })
  drag(tab, (x, y), (140, 20))
  expect saved_route(tab) == "[20 20] (140 20) [140 100]"
}

test "with nothing selected, the arrow keys pan a zoomed plan to each of its corners" {
  ((across, x), (down, y)) =
    (each(("left", 0.0), ("right", 360.0)), each(("up", 0.0), ("down", 216.0)))
  tab = open_with(elbow())
  for _ in 0..2 { tab.press_in("Zoom in", "enter") }
  tab.press_in("Box A", "escape")
  expect not is_in_view(tab, Point { x, y })
  for _ in 0..10 {
    tab.press(across)
    tab.press(down)
  }

  expect is_in_view(tab, Point { x, y }) and saved_plan(tab) == elbow()
}

test "the arrow keys don't go on to move the box that a bend has been pushed onto" {
  plan = through([(24, 24), (120, 24), (120, 140)])
  tab = open_with(plan)
  tab.focus("Bend 1")
  for _ in 0..9 { tab.press("shift+left") }
  expect saved_route(tab) == "[24 24] [120 140]" and selection_on(tab) == "Nothing selected"
}

test "an Undo that removes the selected box leaves nothing selected" {
  plan = through([(24, 24), (120, 24), (120, 140)])
  tab = open_with(plan)
  tab.focus("Bend 1")
  tab.click("Make it a box")
  expect selection_on(tab) == "Box B"
  tab.press("ctrl+z")
  expect saved_plan(tab) == plan and selection_on(tab) == "Nothing selected"
}

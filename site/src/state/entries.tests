// What's typed for a part goes to that part and no other, or else a notice says that it didn't.
import test_tabs { BrowserTab, css }
import ../rules/dragging
import ../rules/geometry { Point }
import ../rules/plan { Plan }
import ../rules/route { Node, most_nodes }
import ../testing/driving {
  click_at, drag, enter, hang_field, open_with, saved_plan, saved_route, selection_on, tap_at,
}
import ../testing/plans { beam_at, obstacle, plan_of, straight, through, two_ducts }

with test_tabs

fn under_a_beam() -> Plan {
  Plan {
    ..plan_of([Node.box(24.0, 100.0), Node.box(336.0, 100.0)], sizes: [:three_quarters; 3]),
    obstacles: [beam_at(170), obstacle(:duct, 260, 150, 30, 40)],
  }
}

fn with_hang_typed(text: Str) -> BrowserTab {
  tab = open_with(under_a_beam())
  tap_at(tab, 175, 40)
  tab.tap(hang_field)
  tab.type(hang_field, text)
  tab
}

test "a tap on the ceiling, a leg or another obstacle keeps a hang that was being typed" {
  (x, y, heading) = each((80, 180, "Nothing selected"), (80, 100, "Leg 1"), (275, 170, "Duct 1"))
  tab = with_hang_typed("11")
  tap_at(tab, x, y)
  expect selection_on(tab) == heading
  tab.reload()
  expect saved_plan(tab).obstacles == [beam_at(170, hang: 11), under_a_beam().obstacles[1]]
  tab.click("Bend sheets")
  expect tab.has_text(css(".saddles"), `12" drop at 30° under Beam 1`)
}

test "a hang that a tap ends is refused with the usual notice" {
  tab = with_hang_typed("59")
  tap_at(tab, 80, 180)
  expect saved_plan(tab) == under_a_beam()
  expect tab.is_visible("“{hang_field}” wasn't changed. Enter a length from 1/4\" to 4'.")
}

// All that can come next, once something has been typed.
type Ending =
  | tab_key
  | escape
  | click_ceiling
  | click_part
  | tap_ceiling
  | tap_part
  | tap_tool
  | tap_sheets
  | drag_part
  | pinch

fn end_by(tab: BrowserTab, ending: Ending) {
  match ending {
    :tab_key => tab.press("tab")
    :escape => tab.press("escape")
    :click_ceiling => click_at(tab, 80, 200)
    :click_part => click_at(tab, 275, 170)
    :tap_ceiling => tap_at(tab, 80, 200)
    :tap_part => tap_at(tab, 275, 170)
    :tap_tool => tab.tap("Duct")
    :tap_sheets => tab.tap("Bend sheets")
    :drag_part => {
      tab.finger_down(css("#plan"), 275.0, 170.0)
      tab.finger_move(css("#plan"), 245.0, 170.0)
      tab.finger_up()
    }
    :pinch => {
      tab.finger_down(css("#plan"), 275.0, 170.0)
      tab.finger_down(css("#plan"), 100.0, 200.0, finger: 2)
      tab.finger_move(css("#plan"), 60.0, 200.0, finger: 2)
      tab.finger_up()
      tab.finger_up(finger: 2)
    }
  }
}

fn with_every_kind_of_part() -> Plan {
  nodes: List<Node> = [Node.box(24.0, 100.0), Node.corner(336.0, 100.0), Node.box(336.0, 180.0)]
  Plan { ..under_a_beam(), route: plan_of(nodes).route }
}

test "however an entry ends, it does what Enter does, or a notice says that it did nothing" {
  set_time_limit(5m)
  (part, field, text) =
    each(("Beam 1", hang_field, "11"), ("Box A", "From top", "60"), ("Bend 1", "From left", "300"))
  (ending, before) = (each(Ending.all), with_every_kind_of_part())
  tab = open_with(before)
  tab.focus(part)
  tab.type(field, text)
  end_by(tab, ending)
  ended = saved_plan(tab)
  if ending == :escape {
    expect ended == before and tab.is_visible("“{field}” wasn't changed.")
    return
  }

  tab.close()
  model = open_with(before)
  model.focus(part)
  enter(model, field, text)
  end_by(model, ending)
  expect ended == saved_plan(model) and ended != before
}

test "Escape has nothing to say if nothing was typed, or if it was entered" {
  tab = open_with(under_a_beam())
  tab.focus("Beam 1")
  if each(true, false) { enter(tab, hang_field, "11") } else { tab.click(hang_field) }
  tab.press("escape")
  expect tab.is_visible("Nothing selected") and not tab.has_text(css("body"), "wasn't changed")
}

// The box would need a sidestep.
test "a place that the route has no room for is refused with a notice" {
  nodes = List.filled_by(most_nodes, i => Node.box(24.0 + 100.0 * F64(min(i, 1)) + F64(i), 100.0))
  tab = open_with(plan_of(nodes))
  tab.focus("Box A")
  enter(tab, "From top", "120")
  expect saved_plan(tab) == plan_of(nodes) and tab.value("From top") == `8' 4"`
  expect tab.is_visible("Box A wasn't moved. The route has as many bends and boxes as it can hold.")
}

test "a half-finished entry goes to the part that it was typed for" {
  tab = open_with(two_ducts())
  tab.focus("Duct 1")
  tab.type("Width", "50")
  click_at(tab, 210, 30)
  expect saved_plan(tab).obstacles.map(it => it.width / 16) == [50, 30]
  expect tab.value("Width") == `2' 6"` and tab.is_visible("Remove Duct 2")
}

test "a half-finished entry never goes to the part that a finger picks next" {
  tab = open_with(two_ducts())
  tab.focus("Duct 1")
  tab.type("Width", "50")
  tab.tap("Duct 2")
  expect saved_plan(tab).obstacles[1] == two_ducts().obstacles[1] and tab.value("Width") == `2' 6"`
}

test "Backspace in a box's next field doesn't remove its run" {
  tab = open_with(straight())
  tab.focus("Box B")
  tab.type("From top", "120")
  tab.click("From left")
  tab.press("backspace")
  expect saved_route(tab) == "[20 100] (102.7 100) (137.3 120) [220 120]"
}

test "a drag that ends an entry doesn't take hold of some other part" {
  tab = open_with(plan_of([Node.box(20.0, 100.0), Node.box(150.0, 100.0), Node.box(300.0, 100.0)]))
  tab.focus("Box A")
  tab.type("From top", "120")
  drag(tab, (300, 100), (260, 100))
  expect saved_route(tab) == "[20 120] (67.7 120) (102.3 100) [150 100] [260 100]"
}

// Box A has a sidestep. Its place decides whether the nodes after it keep their numbers.
fn stepped(y: F64) -> Plan {
  plan = plan_of([
    Node.box(20.0, 100.0), Node.box(150.0, 100.0), Node.corner(300.0, 100.0),
    Node.box(300.0, 180.0),
  ])
  dragging.move_node(plan, 0, Point { x: 20.0, y })?.plan else panic("it's in range")
}

test "whatever an entry does to the route, the click that ends it gets what it was aimed at" {
  set_time_limit(2m)
  (before, typed) = each((100.0, "120"), (120.0, "100"), (120.0, "110"))
  (x, y, measure) = each((300, 180, "square"), (300, 100, "90° right"), (300, 150, `6' 8" from`))
  tab = open_with(stepped(before))
  tab.focus("Box A")
  tab.type("From top", typed)
  click_at(tab, x, y)
  expect tab.has_text(css(".measure"), measure) and not tab.is_visible("Remove Box A")
}

test "whatever an entry does to the route, the Tab that ends it goes to the next field" {
  (before, typed) = each((100.0, "120"), (120.0, "100"), (120.0, "110"))
  tab = open_with(stepped(before))
  tab.focus("Box B")
  tab.type("From top", typed)
  tab.press("shift+tab")
  expect tab.is_focused("From left") and tab.is_visible("Remove Box B")
}

fn corner() -> Plan { through([(24, 24), (120, 24), (120, 140)]) }

test "a bend can be typed round the other way, whichever field comes first" {
  (first, key, second) = each(
    (("From left", "24"), "tab", ("From top", "140")),
    (("From top", "140"), "shift+tab", ("From left", "24")),
  )
  tab = open_with(corner())
  tab.focus("Bend 1")
  tab.type(first.0, first.1)
  tab.press(key)
  expect selection_on(tab) == "Bend 1" and tab.is_focused(second.0)
  enter(tab, second.0, second.1)
  expect saved_route(tab) == "[24 24] (24 140) [120 140]" and tab.texts(css(".total b")) == ["90°"]
  expect selection_on(tab) == "Bend 1"
  tab.click("Undo")
  expect saved_plan(tab) == corner()
}

test "a number that's refused in a bend's other field keeps the bend held" {
  tab = open_with(corner())
  tab.focus("Bend 1")
  tab.type("From left", "24")
  tab.press("tab")
  tab.type("From top", "abc")
  tab.press("shift+tab")
  expect tab.has_text(css("body"), "“From top” wasn't changed.") and selection_on(tab) == "Bend 1"
  tab.press("tab")
  enter(tab, "From top", "140")
  expect saved_route(tab) == "[24 24] (24 140) [120 140]"
  tab.click("Undo")
  expect saved_plan(tab) == corner()
}

test "a held bend goes before a setting is changed, as its own step for Undo" {
  tab = open_with(corner())
  tab.focus("Bend 1")
  tab.type("From left", "24")
  tab.press("tab")
  tab.click("Gap between pipes")
  enter(tab, "Gap between pipes", "3")
  expect saved_route(tab) == "[24 24] [120 140]" and selection_on(tab) == "Nothing selected"
  expect tab.value("Gap between pipes") == `3"`
  tab.click("Undo")
  expect saved_route(tab) == "[24 24] [120 140]" and tab.value("Gap between pipes") == `2"`
  tab.click("Undo")
  expect saved_plan(tab) == corner()
}

fn zigzag() -> Plan {
  plan_of([
    Node.box(24.0, 24.0), Node.corner(120.0, 24.0), Node.corner(120.0, 120.0),
    Node.corner(216.0, 120.0), Node.box(216.0, 24.0),
  ])
}

// On this grid, either number alone can put Bend 2 on a part, or in line with two.
test "two numbers do to a bend just what a drag to that place does" {
  set_time_limit(5m)
  (x, y) = (24 + 48 * each(0..5), 24 + 48 * each(0..4))
  left = ("From left", "{x}")
  top = ("From top", "{y}")
  (first, key, second) = each((left, "tab", top), (top, "shift+tab", left))
  tab = open_with(zigzag())
  tab.focus("Bend 2")
  tab.type(first.0, first.1)
  tab.press(key)
  enter(tab, second.0, second.1)
  dragged =
    dragging.move_node(zigzag(), 2, Point { x: F64(x), y: F64(y) }) else panic("it's in range")
  expect saved_plan(tab) == dragged.plan
  expect (selection_on(tab) == "Nothing selected") == (dragged.part is none)
}

test "a click or a tap on the other field, or on its label, keeps a bend held" {
  tab = open_with(corner())
  tab.focus("Bend 1")
  tab.type("From left", "24")
  (label, is_finger) = (css("label", text: "From top"), each(false, true))
  y = each(5.0, tab.bounding_box(label).height - 5.0)
  if is_finger {
    tab.finger_down(label, 10.0, y)
    tab.finger_up()
  } else {
    tab.point_at(label, 10.0, y)
    tab.pointer_down()
    tab.pointer_up()
  }

  expect tab.is_focused("From top")
  enter(tab, "From top", "140")
  expect saved_route(tab) == "[24 24] (24 140) [120 140]"
}

test "a bend that's held on a box goes, whatever comes next" {
  set_time_limit(2m)
  tab = open_with(corner())
  tab.focus("Bend 1")
  tab.type("From left", "24")
  tab.press("tab")
  if each(Ending.all.map(it => some(it)) + [none]) is some(ending) {
    end_by(tab, ending)
  } else {
    tab.press("enter")
  }

  expect saved_route(tab) == "[24 24] [120 140]"
  tab.click("Plan")
  expect selection_on(tab) == "Nothing selected" and tab.texts(css(".total b")) == ["0°"]
}

test "the press that releases a held bend gets the part that it was aimed at" {
  tab = open_with(zigzag())
  tab.focus("Bend 1")
  tab.type("From left", "24")
  tab.press("tab")
  if each(false, true) { tap_at(tab, 216, 120) } else { click_at(tab, 216, 120) }
  expect saved_route(tab) == "[24 24] (120 120) (216 120) [216 24]"
  expect selection_on(tab) == "Bend 2" and tab.value("From left") == "18'"
}

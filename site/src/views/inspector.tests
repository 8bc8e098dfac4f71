import test_tabs { css }
import ../rules/plan { Plan }
import ../rules/rack { Rack }
import ../rules/route { Node }
import ../testing/driving { click_at, drag, enter, open_with, saved_plan, saved_route }
import ../testing/plans { elbow, in_one_shot, obstacle, plan_of, straight, through }

with test_tabs

fn two_ducts() -> Plan {
  Plan {
    ..straight(),
    obstacles: [obstacle(:duct, 10, 20, 30, 40), obstacle(:duct, 200, 20, 30, 40)],
  }
}

test "an obstacle's place and size can be typed" {
  tab = open_with(two_ducts())
  tab.focus("Duct 1")
  expect ["From left", "From top", "Width", "Depth"].map(it => tab.value(it))
    == [`10"`, `1' 8"`, `2' 6"`, `3' 4"`]
  for (field, text) in [("From left", "5'"), ("From top", "3"), ("Width", "1' 2"), ("Depth", "7")] {
    enter(tab, field, text)
  }

  expect saved_plan(tab).obstacles[0] == obstacle(:duct, 60, 3, 14, 7)
}

test "a half-finished entry goes to the part that it was typed for" {
  tab = open_with(two_ducts())
  tab.focus("Duct 1")
  tab.type("Width", "50")
  click_at(tab, 210, 30)
  expect saved_plan(tab).obstacles.map(it => it.width / 16) == [50, 30]
  expect tab.value("Width") == `2' 6"` and tab.is_visible("Remove Duct 2")
}

test "a box can be placed to a fraction of an inch, and its corner follows" {
  tab = open_with(elbow())
  tab.focus("Box B")
  expect tab.texts(css(".measure")) == [`8" square, measured to its center`]
  enter(tab, "From left", `12' 6 1/2"`)
  expect saved_route(tab) == "[20 20] (150.5 20) [150.5 100]"
}

test "a one-shot bend shows the inside pipe's own radius" {
  tab = open_with(in_one_shot(elbow(sizes: [:two, :half])))
  tab.focus("Bend 1")
  expect tab.texts(css(".measure")) == [`90° right, with a radius of 4" on the inside pipe`]
}

// The large pipe on the outside sets the radius, which leaves 8.897" for the small one.
test "a bend shows its angle and radius, and can become a box" {
  tab = open_with(elbow(sizes: [:three, :half]))
  tab.focus("Bend 1")
  expect tab.texts(css(".measure")) == [`90° right, with a radius of 8 7/8" on the inside pipe`]
  tab.click("Make it a box")
  tab.focus("Box C")
  tab.click("Remove Box C")
  expect saved_route(tab) == "[20 20] [120 20]" and tab.is_visible("Nothing selected")
}

test "a bend to the left has pipe 1 on its inside" {
  plan = through([(24, 124), (124, 124), (124, 24)], sizes: [:half, :three])
  (job, radius) = each((plan, `7 7/8"`), (in_one_shot(plan), `4"`))
  tab = open_with(Plan { ..job, rack: Rack { ..job.rack, gap: 3 * 16 } })
  tab.focus("Bend 1")
  expect tab.texts(css(".measure")) == ["90° left, with a radius of {radius} on the inside pipe"]
}

test "a leg shows its length, and can take a box" {
  tab = open_with(elbow())
  tab.focus("Leg 2")
  expect tab.texts(css(".measure")) == [`6' 8" from point to point`]
  tab.click("Add a box here")
  expect saved_route(tab) == "[20 20] (120 20) [120 60] [120 100]"
}

test "a duct can be resized with only the keyboard" {
  tab = open_with(two_ducts())
  tab.press_in("Duct 2", "enter")
  for _ in 0..4 { tab.press("tab") }
  expect tab.is_visible("Remove Duct 2") and tab.is_focused("Width")
}

test "Enter and Tab lead from every kind of part to its own controls" {
  (part, control) = each(
    ("Duct 1", "Remove Duct 1"),
    ("Leg 1", "Add a box here"),
    ("Bend 1", "Make it a box"),
    ("Box A", "Remove Box A"),
  )
  tab = open_with(Plan { ..two_ducts(), route: elbow().route })
  tab.press_in(part, "enter")
  tab.press("tab")
  expect tab.is_visible(control) and tab.is_focused(control)
}

test "Backspace in a box's next field doesn't remove its run" {
  tab = open_with(straight())
  tab.focus("Box B")
  tab.type("From top", "120")
  tab.click("From left")
  tab.press("backspace")
  expect saved_route(tab) == "[20 100] (102.7 100) (137.3 120) [220 120]"
}

test "a drag that ends an entry doesn't take hold of some other part" {
  tab = open_with(plan_of([Node.box(20.0, 100.0), Node.box(150.0, 100.0), Node.box(300.0, 100.0)]))
  tab.focus("Box A")
  tab.type("From top", "120")
  drag(tab, (300, 100), (260, 100))
  expect saved_route(tab) == "[20 120] (67.7 120) (102.3 100) [150 100] [260 100]"
}

// Box A has a sidestep. Its place decides whether the nodes after it keep their numbers.
fn stepped(y: F64) -> Plan {
  plan = plan_of([
    Node.box(20.0, 100.0), Node.box(150.0, 100.0), Node.corner(300.0, 100.0),
    Node.box(300.0, 180.0),
  ])
  dragging.move_node(plan, 0, Point { x: 20.0, y })?.plan else panic("it's in range")
}

test "whatever an entry does to the route, the click that ends it gets what it was aimed at" {
  set_time_limit(2m)
  (before, typed) = each((100.0, "120"), (120.0, "100"), (120.0, "110"))
  (x, y, measure) = each((300, 180, "square"), (300, 100, "90° right"), (300, 150, `6' 8" from`))
  tab = open_with(stepped(before))
  tab.focus("Box A")
  tab.type("From top", typed)
  click_at(tab, x, y)
  expect tab.has_text(css(".measure"), measure) and not tab.is_visible("Remove Box A")
}

test "and a Tab that ends it goes to the next field" {
  (before, typed) = each((100.0, "120"), (120.0, "100"), (120.0, "110"))
  tab = open_with(stepped(before))
  tab.focus("Box B")
  tab.type("From top", typed)
  tab.press("shift+tab")
  expect tab.is_focused("From left") and tab.is_visible("Remove Box B")
}

test "a half-finished entry never goes to the part that a finger picks next" {
  tab = open_with(two_ducts())
  tab.focus("Duct 1")
  tab.type("Width", "50")
  tab.tap("Duct 2")
  expect saved_plan(tab).obstacles[1] == two_ducts().obstacles[1] and tab.value("Width") == `2' 6"`
}

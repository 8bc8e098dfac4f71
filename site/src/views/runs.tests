import test_tabs { css, open_tab }
import ../rules/plan { Obstacle, Plan }
import ../rules/route { Node }
import ../testing/driving { choose, flags_on, open_with, saved_plan }
import ../testing/plans {
  across, beam_at, elbow, obstacle, one_shot_through, plan_of, straight, through, under,
}

with test_tabs

test "each run shows its total bend against the limit" {
  tab = open_tab("/")
  expect tab.texts(css(".run-title")) == ["Run A–B 240° of 360°", "Run B–C 180° of 360°"]
  expect tab.is_visible("Ready to bend") and flags_on(tab).is_empty()
}

test "a run's card counts its bends and pieces" {
  tab = open_with(elbow())
  expect tab.texts(css(".facts")) == [`1 bend · 2 pieces · longest pipe 14' 2 5/16"`]
}

test "a run with too much bend is flagged, in the list and on the plan" {
  tab = open_tab("/")
  expect tab.count(css(".over-limit")) == 0
  choose(tab, "Plant room, with too many bends")
  expect flags_on(tab) == ["The bends add up to 450°, which is 90° over the limit."]
  expect tab.is_visible("1 flag") and not tab.is_visible("Ready to bend")
  expect tab.count(css(".over-limit")) == 1
}

test "the corridor's clashes are mended by their buttons" {
  tab = open_tab("/")
  choose(tab, "Corridor, with ducts in the way")
  tab.click("Steer around Duct 1")
  expect tab.texts(css(".total")) == ["120° of 360°"]

  // The second takes only two more bends, since the first bypass's way back can carry on across.
  tab.click("Steer around Duct 2")
  expect tab.is_visible("Ready to bend") and tab.texts(css(".total")) == ["180° of 360°"]
}

test "the plant room's excess is mended by its button" {
  tab = open_tab("/")
  choose(tab, "Plant room, with too many bends")
  tab.click("Add a box for me")
  expect tab.texts(css(".total")) == ["180° of 360°", "180° of 360°"] and flags_on(tab).is_empty()
}

test "a box between two saddles leaves each its own run" {
  var plan = across(336, [beam_at(80), beam_at(240, hang: 11)])
  plan.crew.bend_limit = 180
  tab = open_with(plan)
  expect flags_on(tab) == ["The bends add up to 240°, which is 60° over the limit."]
  tab.click("Add a box for me")
  expect tab.texts(css(".total")) == ["120° of 180°", "120° of 180°"] and flags_on(tab).is_empty()
}

test "when there's no way round, the page says so and changes nothing" {
  tab = open_with(Plan { ..straight(), obstacles: [obstacle(:beam, 110, 0, 10, 216)] })
  tab.click("Steer around Beam 1")
  expect tab.is_visible("No simple way round was found. Try dragging the route.")
  expect tab.is_disabled("Undo")
}

test "a box that's under a duct is named, and no way round is offered" {
  tab = open_with(Plan { ..straight(), obstacles: [obstacle(:duct, 180, 80, 60, 40)] })
  expect flags_on(tab) == ["Box B runs into Duct 1."] and tab.count(css(".flag button")) == 0
}

test "a route that doubles straight back is flagged in plain words" {
  tab = open_with(plan_of([Node.box(20.0, 50.0), Node.corner(200.0, 50.0), Node.box(100.0, 50.0)]))
  expect flags_on(tab)
    == ["Leg 1 doubles back too sharply to bend.", "Leg 2 doubles back too sharply to bend."]
}

test "a joined saddle's flag names all that it goes under" {
  obstacles: List<Obstacle> = [beam_at(36), beam_at(60), under(obstacle(:duct, 80, 60, 9, 24))]
  expect flags_on(open_with(across(144, obstacles))) == [
    `The saddle under Beam 1, Beam 2 and Duct 1 needs 11 5/16" more room beside Box A. Move them apart.`,
  ]
}

test "a drop that suits no angle is flagged with the depth to enter" {
  var plan = across(336, [Obstacle { ..beam_at(150, angle: :ten), hang: 4 }])
  plan.rack.shoes[:three_quarters] = 60 * 16
  expect flags_on(open_with(plan)) == [
    `The saddle under Beam 1 is too shallow for the bender's curves. Enter a hang of 7/8" or more.`,
  ]
}

test "a bend that's under a duct is told to move, and isn't offered the way under again" {
  tab = open_with(Plan {
    ..elbow(sizes: [:three]),
    obstacles: [under(obstacle(:duct, 117, 21, 2, 2))],
  })

  expect flags_on(tab)
    == ["Bend 1 runs into Duct 1. Only a straight can go under it, so move them apart."]
  expect tab.texts(css(".flag button")) == ["Steer around Duct 1"]
}

fn from_the_wall(in_the_way: Obstacle) -> Plan {
  nodes: List<Node> = [Node.box(4.0, 100.0), Node.box(336.0, 100.0)]
  Plan { ..plan_of(nodes, sizes: [:three_quarters; 3]), obstacles: [in_the_way] }
}

fn expect_no_way_round(plan: Plan, name: Str, flags: [Text]) {
  tab = open_with(plan)
  expect flags_on(tab) == flags
  tab.click("Steer around {name}")
  expect saved_plan(tab) == plan and flags_on(tab) == flags
  expect tab.is_visible("No simple way round was found. Try dragging the route.")
}

test "a box that's in a wall doesn't let a way round leave the room" {
  expect_no_way_round(from_the_wall(obstacle(:beam, 170, 0, 10, 216)), "Beam 1", [
    "Leg 1 runs into Beam 1.",
    "Box A goes through a wall.",
  ])
}

test "a box that's in a wall doesn't stop a good way round" {
  tab = open_with(from_the_wall(obstacle(:duct, 170, 80, 24, 40)))
  tab.click("Steer around Duct 1")
  expect flags_on(tab) == ["Box A goes through a wall."] and tab.texts(css(".total b")) == ["120°"]
}

test "a box that's against a duct doesn't let a way round go through that duct" {
  nodes: List<Node> = [Node.box(24.0, 100.0), Node.corner(300.0, 100.0), Node.box(300.0, 80.0)]
  plan = Plan {
    ..plan_of(nodes, sizes: [:three_quarters; 3]),
    obstacles: [obstacle(:duct, 110, 85, 20, 131), obstacle(:duct, 60, 0, 240, 78)],
  }

  expect_no_way_round(plan, "Duct 1", ["Leg 1 runs into Duct 1.", "Box B runs into Duct 2."])
}

test "a way round isn't found for a duct that one run hits twice" {
  var plan = through([(24, 60), (300, 60), (300, 120), (24, 120)])
  plan.obstacles = [obstacle(:duct, 150, 50, 24, 80)]
  expect_no_way_round(plan, "Duct 1", ["Leg 1 runs into Duct 1."])
}

test "pipes that go through two walls have one flag, and keep their marks" {
  tab = open_with(through([(24, 100), (358, 100), (358, 214), (200, 214), (200, 150)]))
  expect flags_on(tab) == ["Bend 1 goes through a wall."] and tab.texts(css(".total b")) == ["270°"]
  tab.click("Bend sheets")
  expect tab.count(css(".step")) == 9
}

test "a one-shot route that doubles straight back is flagged, and still drawn" {
  tab = open_with(one_shot_through([(24, 24), (120, 24), (60, 24)], sizes: [:three, :half]))
  expect flags_on(tab)[0] == "Leg 1 doubles back too sharply to bend."
  expect tab.count(css(".unbuilt")) == 1 and tab.count(css(".tube")) == 0
}

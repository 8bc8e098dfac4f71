import ../testing/plans { elbow, plan_of, sketch, straight }

fn turns(route: Route?) -> List<Int> {
  found = route else panic("there's no route")
  List.filled_by(found.nodes.size, node => found.turn(node)).filter(turn => turn != 0)
}

fn with_bypass() -> Plan {
  Plan { ..straight(), route: slide_leg(straight(), 0, 10.0) else panic("it's in range") }
}

test "a leg between corners slides along its neighbors" {
  plan = plan_of([
    Node.box(0.0, 0.0), Node.corner(50.0, 0.0), Node.corner(50.0, 50.0), Node.box(99.0, 50.0),
  ])
  expect sketch(slide_leg(plan, 1, 10.0)) == "[0 0] (40 0) (40 50) [99 50]"
}

// A curve may start 10" from a box's center, and a 30° corner is 1.07" after that.
test "a leg between boxes leaves them where they are, and sidesteps to them" {
  expect sketch(with_bypass().route)
    == "[20 100] (31.1 100) (48.4 110) (191.6 110) (208.9 100) [220 100]"
  expect turns(with_bypass().route) == [300, -300, -300, 300]
}

test "a sidestep is steeper where there's little room, and flatter where it's slight" {
  expect turns(slide_leg(straight(), 0, 60.0)) == [450, -450, -450, 450]
  expect turns(slide_leg(straight(), 0, -0.5)) == [-100, 100, 100, -100]
}

test "sliding a sidestep back removes it, and sliding further mirrors it" {
  expect sketch(slide_leg(with_bypass(), 2, -10.0)) == "[20 100] [220 100]"
  expect turns(slide_leg(with_bypass(), 2, -30.0)) == [-300, 300, 300, -300]
}

test "sliding a leg by nothing changes nothing" {
  expect sketch(slide_leg(elbow(), 0, 0.0)) == sketch(elbow().route)
}

test "the corner beside a box follows it" {
  expect sketch(move_box(elbow(), 2, Point { x: 150.0, y: 90.0 })) == "[20 20] (150 20) [150 90]"
  expect sketch(move_box(elbow(), 0, Point { x: 10.0, y: 40.0 })) == "[10 40] (120 40) [120 100]"
}

test "moving a box off a straight run adds a sidestep, or a corner if that won't fit" {
  expect turns(move_box(straight(), 1, Point { x: 220.0, y: 80.0 })) == [-300, 300]
  expect sketch(move_box(straight(), 1, Point { x: 40.0, y: 20.0 })) == "[20 100] (40 100) [40 20]"
  expect sketch(move_box(straight(), 1, Point { x: 90.0, y: 100.0 })) == "[20 100] [90 100]"
}

test "a route that's out of range is refused" { expect slide_leg(straight(), 0, 1e6) is none }

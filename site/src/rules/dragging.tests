import ./plans { elbow, obstacle, sketch, straight }

fn dragged(plan: Plan, grip: Grip, from: (F64, F64), to: (F64, F64), reach: F64 = 4.0) -> Edit {
  drag(plan, grip, Point { x: from.0, y: from.1 }, Point { x: to.0, y: to.1 }, reach)
    else panic("it's in range")
}

test "a corner snaps to where both of its legs have a usual heading" {
  change = dragged(elbow(), :whole(:node(1)), (120.0, 20.0), (42.0, 21.0))
  expect sketch(change.plan.route) == "[20 20] (40 20) [120 100]"
  expect change.plan.route.turn(1) == 450 and change.part == Part.node(1)
}

test "without snapping it goes to the nearest inch" {
  change = dragged(elbow(), :whole(:node(1)), (120.0, 20.0), (42.2, 20.9), reach: 0.0)
  expect sketch(change.plan.route) == "[20 20] (42 21) [120 100]"
}

test "a new corner is pulled out of a leg, and isn't kept if it's left on it" {
  pulled = dragged(straight(), :new_corner(0), (120.0, 100.0), (121.0, 198.0))
  expect sketch(pulled.plan.route) == "[20 100] (120 200) [220 100]"
  expect dragged(straight(), :new_corner(0), (120.0, 100.0), (125.0, 102.0))
    == Edit { plan: straight() }
}

test "the leg that was slid stays the chosen one, though it has a new number" {
  change = dragged(straight(), :whole(:leg(0)), (100.0, 100.0), (90.0, 120.0))
  expect change.part == Part.leg(2)
  expect dragged(change.plan, :whole(:leg(2)), (90.0, 120.0), (90.0, 103.0)).plan == straight()
}

test "a box that's dragged along its run doesn't wander off it" {
  change = dragged(straight(), :whole(:node(1)), (222.0, 101.0), (182.0, 104.0))
  expect sketch(change.plan.route) == "[20 100] [180 100]"
}

test "nothing can be dragged out of the room" {
  expect sketch(dragged(straight(), :whole(:node(0)), (20.0, 100.0), (-90.0, 100.0)).plan.route)
    == "[0 100] [220 100]"
  plan = Plan { ..straight(), obstacles: [obstacle(:duct, 10, 10, 20, 30)] }
  change = dragged(plan, :whole(:obstacle(0)), (15.0, 15.0), (900.0, -50.0))
  expect change.plan.obstacles == [obstacle(:duct, 340, 0, 20, 30)]
}

test "an obstacle can be drawn from any corner, or as a line" {
  duct = dragged(straight(), :new_obstacle(:duct), (50.2, 60.0), (20.0, 10.0))
  expect duct.plan.obstacles == [obstacle(:duct, 20, 10, 30, 50)]
  beam = dragged(straight(), :new_obstacle(:beam), (50.0, 0.0), (51.0, 80.0))
  expect beam.plan.obstacles == [obstacle(:beam, 50, 0, 10, 80)]
}

test "an arrow key doesn't pull in what reaches past a wall" {
  var plan = Plan { ..straight(), obstacles: [obstacle(:beam, 100, 150, 360, 10)] }
  plan.ceiling.width = 144 * 16
  expect nudge(plan, :obstacle(0), Point { x: 0.0, y: -1.0 })?.plan.obstacles
    == some([obstacle(:beam, 100, 149, 360, 10)])
  expect sketch(nudge(plan, :node(1), Point { x: -1.0, y: 0.0 })?.plan.route)
    == "[20 100] [219 100]"
}

test "resizing an obstacle keeps the fraction that was typed for its other corner" {
  plan = Plan { ..straight(), obstacles: [Obstacle { ..obstacle(:duct, 10, 10, 20, 20), x: 168 }] }
  grip = Grip.obstacle_corner(0, Point { x: 10.5, y: 10.0 })
  expect dragged(plan, grip, (30.5, 30.0), (50.0, 50.0)).plan.obstacles[0].x == 168
}

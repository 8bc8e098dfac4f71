import random
import ../testing/jobs { Scribble, scribbled }
import ../testing/plans { elbow, obstacle, plan_of, sketch, straight, under }
import ./plan { Position, Thickness, WallLength }
import ./route { Node }

fn dragged(plan: Plan, grip: Grip, from: (F64, F64), to: (F64, F64), reach: F64 = 4.0) -> Edit {
  drag(plan, grip, Point { x: from.0, y: from.1 }, Point { x: to.0, y: to.1 }, reach)
    else panic("it's in range")
}

test "a corner snaps to where both of its legs have a usual heading" {
  change = dragged(elbow(), :whole(:node(1)), (120.0, 20.0), (42.0, 21.0))
  expect sketch(change.plan.route) == "[20 20] (40 20) [120 100]"
  expect change.plan.route.turn(1) == 450 and change.part == Part.node(1)
}

test "without snapping, a corner goes to the nearest inch" {
  change = dragged(elbow(), :whole(:node(1)), (120.0, 20.0), (42.2, 20.9), reach: 0.0)
  expect sketch(change.plan.route) == "[20 20] (42 21) [120 100]"
}

test "a new corner is pulled out of a leg, and isn't kept if it's left on it" {
  pulled = dragged(straight(), :new_corner(0), (120.0, 100.0), (121.0, 198.0))
  expect sketch(pulled.plan.route) == "[20 100] (120 200) [220 100]"
  expect dragged(straight(), :new_corner(0), (120.0, 100.0), (125.0, 102.0))
    == Edit { plan: straight() }
}

test "the leg that was slid stays the chosen one, though it has a new number" {
  change = dragged(straight(), :whole(:leg(0)), (100.0, 100.0), (90.0, 120.0))
  expect change.part == Part.leg(2)
  expect dragged(change.plan, :whole(:leg(2)), (90.0, 120.0), (90.0, 103.0)).plan == straight()
}

test "a box that's dragged along its run doesn't wander off it" {
  change = dragged(straight(), :whole(:node(1)), (222.0, 101.0), (182.0, 104.0))
  expect sketch(change.plan.route) == "[20 100] [180 100]"
}

test "nothing can be dragged out of the room" {
  expect sketch(dragged(straight(), :whole(:node(0)), (20.0, 100.0), (-90.0, 100.0)).plan.route)
    == "[0 100] [220 100]"
  plan = Plan { ..straight(), obstacles: [obstacle(:duct, 10, 10, 20, 30)] }
  change = dragged(plan, :whole(:obstacle(0)), (15.0, 15.0), (900.0, -50.0))
  expect change.plan.obstacles == [obstacle(:duct, 340, 0, 20, 30)]
}

test "an obstacle can be drawn from any corner, or as a line" {
  duct = dragged(straight(), :new_obstacle(:duct), (50.2, 60.0), (20.0, 10.0))
  expect duct.plan.obstacles == [obstacle(:duct, 20, 10, 30, 50)]
  beam = dragged(straight(), :new_obstacle(:beam), (50.0, 0.0), (51.0, 80.0))
  expect beam.plan.obstacles == [obstacle(:beam, 50, 0, 10, 80)]
}

test "an arrow key doesn't pull in what reaches past a wall" {
  var plan = Plan { ..straight(), obstacles: [obstacle(:beam, 100, 150, 360, 10)] }
  plan.ceiling.width = 144 * 16
  expect nudge(plan, :obstacle(0), Point { x: 0.0, y: -1.0 })?.plan.obstacles
    == some([obstacle(:beam, 100, 149, 360, 10)])
  expect sketch(nudge(plan, :node(1), Point { x: -1.0, y: 0.0 })?.plan.route)
    == "[20 100] [219 100]"
}

test "resizing an obstacle keeps the fraction that was typed for its other corner" {
  plan = Plan { ..straight(), obstacles: [Obstacle { ..obstacle(:duct, 10, 10, 20, 20), x: 168 }] }
  grip = Grip.obstacle_corner(0, Point { x: 10.5, y: 10.0 })
  expect dragged(plan, grip, (30.5, 30.0), (50.0, 50.0)).plan.obstacles[0].x == 168
}

test "an obstacle that's moved or resized is still gone under in the same way" {
  plan = Plan { ..straight(), obstacles: [under(obstacle(:duct, 10, 10, 20, 20), angle: :ten)] }
  expect dragged(plan, :whole(:obstacle(0)), (15.0, 15.0), (20.0, 15.0)).plan.obstacles
    == [under(obstacle(:duct, 15, 10, 20, 20), angle: :ten)]
  grip = Grip.obstacle_corner(0, Point { x: 10.0, y: 10.0 })
  expect dragged(plan, grip, (30.0, 30.0), (50.0, 60.0)).plan.obstacles
    == [under(obstacle(:duct, 10, 10, 40, 50), angle: :ten)]
}

// The duct and the route may each be inside the room, outside it or across a wall.
fn scattered(seed: Int) -> Plan {
  var rng = random.new(seed)
  (x, y) = (Position(rng.below(4000)), Position(rng.below(4000)))
  (width, depth) = (Thickness(rng.between(32, 2000)), Thickness(rng.between(32, 2000)))
  wall = WallLength(rng.between(1152, 4000))
  Plan {
    ..straight(),
    obstacles: [Obstacle { kind: :duct, x, y, width, depth }],
    ceiling: Ceiling { width: wall, depth: wall },
  }
}

test "an arrow key moves a part only its own way, and by at most its step" (seed: Int) {
  plan = scattered(seed)
  for part in [Part.obstacle(0), :node(0), :node(1), :leg(0)] {
    for degrees in [0.0, 90.0, 180.0, 270.0] {
      way = geometry.heading(degrees)
      change = nudge(plan, part, way * 12.0) else panic("it's in range")
      went = change.plan.middle_of(change.part else panic("it's kept")) - plan.middle_of(part)
      expect went.dot(way.right()).abs() < 1e-6 and -1e-6 < went.dot(way) < 12.0 + 1e-6
    }
  }
}

test "dragging any corner of an obstacle leaves the opposite one where it is" (seed: Int) {
  plan = Plan { ..scattered(seed), ceiling: Ceiling { width: longest_wall, depth: longest_wall } }
  corners = plan.obstacles[0].outline().corners
  for i in 0..4 {
    (held, fixed) = (corners[i], corners[(i + 2) % 4])
    change = dragged(plan, :obstacle_corner(0, fixed), (held.x, held.y), (400.3, 400.3))
    expect change.plan.obstacles[0].outline().corners.any(it => it.distance_to(fixed) < 1e-6)
  }
}

fn boxes_of(plan: Plan) -> List<Node> { plan.route.nodes.filter(node => node.kind == :box) }

test "a node that's moved onto any other stays selected, or else nothing does" (
  scribble: Scribble,
) {
  plan = scribbled(scribble)
  nodes = plan.route.nodes
  for node, moving in nodes {
    for other, target in nodes {
      change = move_node(plan, node, target.at) else panic("it's in range")
      (route, placed) = (change.plan.route, Node { ..moving, at: target.at })
      var expected = copy nodes
      expected[node] = placed
      expect boxes_of(change.plan) == expected.filter(it => it.kind == :box)
      if change.part is some(:node(found)) {
        expect route.nodes[found] == placed and route.box_name(found) == plan.route.box_name(node)
        expect moving.kind == :box or (other - node).abs() != 1
      } else {
        expect moving.kind == :corner and route.nodes.size < nodes.size
      }
    }
  }
}

// The top of the hump is 2" long, and its sides are at 45°. The last leg is parallel to it, and may
// be in line with where it goes.
test "a leg that's slid until nothing is left of it leaves nothing selected" {
  y = each(100.0, 79.0)
  plan = plan_of([
    Node.box(20.0, 100.0), Node.corner(60.0, 100.0), Node.corner(80.0, 80.0),
    Node.corner(82.0, 80.0), Node.corner(122.0, 120.0), Node.corner(160.0, y), Node.box(220.0, y),
  ])
  expect nudge(plan, :leg(2), Point { x: 0.0, y: 1.0 })?.part == Part.leg(2)
  change = nudge(plan, :leg(2), Point { x: 0.0, y: -1.0 }) else panic("it's in range")
  expect change.plan.route.nodes.size == 6 and change.part is none
}

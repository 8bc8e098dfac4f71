// Small plans, for the tests that work out their answers by hand.
import ../rules/geometry { Point }
import ../rules/length { inch }
import ../rules/plan { Crew, Obstacle, ObstacleKind, Plan, SaddleAngle }
import ../rules/rack { Rack, TradeSize }
import ../rules/route { Node, Route }

// With one half-inch pipe, the radius is 4" and a box is 8" square.
pub fn plan_of(take nodes: List<Node>, sizes: [TradeSize] = [:half]) -> Plan {
  Plan { name: "Test", rack: Rack.of(sizes), route: Route { nodes } }
}

// East for 100", and then a right turn and south for 80".
pub fn elbow(sizes: [TradeSize] = [:half]) -> Plan {
  plan_of([Node.box(20.0, 20.0), Node.corner(120.0, 20.0), Node.box(120.0, 100.0)], sizes: sizes)
}

pub fn obstacle(kind: ObstacleKind, x: Int, y: Int, width: Int, depth: Int) -> Obstacle {
  Obstacle { kind, x: x * inch, y: y * inch, width: width * inch, depth: depth * inch }
}

// `hang` is in inches.
pub fn under(obstacle: Obstacle, hang: Int = 7, angle: SaddleAngle = :thirty) -> Obstacle {
  Obstacle { ..obstacle, way: :under, hang: hang * inch, angle }
}

// It runs from the top wall to the bottom one, and covers the 10" from `x`.
pub fn beam_at(x: Int, hang: Int = 7, angle: SaddleAngle = :thirty) -> Obstacle {
  under(obstacle(:beam, x, 0, 10, 216), hang: hang, angle: angle)
}

// One 3/4" pipe runs east from a box at (24", 72") to one that's `to` inches from the left wall.
pub fn across(
  to: Int,
  take obstacles: List<Obstacle>,
  sizes: [TradeSize] = [:three_quarters],
) -> Plan {
  Plan { ..plan_of([Node.box(24.0, 72.0), Node.box(F64(to), 72.0)], sizes: sizes), obstacles }
}

// It heads for (60", 24") from `x`, and then south under a beam that runs from side to side.
pub fn round_a_corner(x: F64) -> Plan {
  nodes: List<Node> = [Node.box(x, 24.0), Node.corner(60.0, 24.0), Node.box(60.0, 140.0)]
  Plan {
    ..plan_of(nodes, sizes: [:three_quarters]),
    obstacles: [under(obstacle(:beam, 0, 80, 360, 10))],
  }
}

pub fn in_one_shot(plan: Plan) -> Plan {
  Plan { ..plan, crew: Crew { ..plan.crew, bends: :one_shot } }
}

// A route through these places, with a box at the first and the last.
pub fn through(places: [(Int, Int)], sizes: [TradeSize] = [:three_quarters; 3]) -> Plan {
  nodes = List.filled_by(places.size, i => {
    (x, y) = (F64(places[i].0), F64(places[i].1))
    if i == 0 or i == places.size - 1 { Node.box(x, y) } else { Node.corner(x, y) }
  })

  plan_of(nodes, sizes: sizes)
}

pub fn one_shot_through(places: [(Int, Int)], sizes: [TradeSize] = [:three_quarters; 3]) -> Plan {
  in_one_shot(through(places, sizes: sizes))
}

pub fn is_at(point: Point, x: F64, y: F64) -> Bool { point.distance_to(Point { x, y }) < 0.01 }

// As in "[0 0] (10 0) [10 10]", where a box is in square brackets.
pub fn sketch(route: Route?) -> Text {
  places = (route else return "none").nodes.map(node => {
    place = "{tenths(node.at.x)} {tenths(node.at.y)}"
    if node.kind == :box { "[{place}]" } else { "({place})" }
  })

  places.join(" ")
}

fn tenths(inches: F64) -> Text {
  text = (inches.round_to(1) + 0.0).to_fixed(1)
  text.strip_suffix(".0") else text
}

pub fn straight() -> Plan { plan_of([Node.box(20.0, 100.0), Node.box(220.0, 100.0)]) }

// Run B–C crosses run A–B, which has a sidestep that's too short to bend.
pub fn crossed() -> Plan {
  plan_of(
    [
      Node.box(20.0, 100.0), Node.corner(200.0, 100.0), Node.corner(200.0, 102.0),
      Node.box(300.0, 102.0), Node.corner(300.0, 200.0), Node.corner(100.0, 200.0),
      Node.box(100.0, 20.0),
    ],
    sizes: [:three_quarters, :three_quarters],
  )
}

pub fn two_ducts() -> Plan {
  Plan {
    ..straight(),
    obstacles: [obstacle(:duct, 10, 20, 30, 40), obstacle(:duct, 200, 20, 30, 40)],
  }
}

pub const square_corner: List<(Int, Int)> = [(24, 24), (84, 24), (84, 84)]

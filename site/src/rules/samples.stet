// Plans to start from.
import ./length { foot, inch }
import ./plan { Ceiling, Crew, Obstacle, ObstacleKind, Plan, SaddleAngle }
import ./rack { Rack }
import ./route { Node, Route }

pub table Sample | label: Str {
  workshop       | "Workshop feeders"
  corridor       | "Corridor, with ducts in the way"
  plant_room     | "Plant room, with too many bends"
  warehouse      | "Warehouse, with wall-to-wall beams"
}

pub fn Sample.plan(self) -> Plan {
  match self {
    :workshop => workshop()
    :corridor => corridor()
    :plant_room => plant_room()
    :warehouse => warehouse()
  }
}

// An empty ceiling, for the same crew with the same pipes and benders. How bends are made is chosen
// for each job.
pub fn blank(previous: Plan) -> Plan {
  crew = Crew { ..previous.crew, bends: :concentric }
  Plan { name: "New job", rack: previous.rack, route: Route {}, crew }
}

fn obstacle(kind: ObstacleKind, x: Int, y: Int, width: Int, depth: Int) -> Obstacle {
  Obstacle { kind, x: x * inch, y: y * inch, width: width * inch, depth: depth * inch }
}

fn under(obstacle: Obstacle, hang: Int, angle: SaddleAngle) -> Obstacle {
  Obstacle { ..obstacle, way: :under, hang: hang * inch, angle }
}

fn workshop() -> Plan {
  nodes: List<Node> = [
    Node.box(24.0, 36.0),
    Node.corner(90.0, 36.0),
    Node.corner(90.0, 162.0),
    Node.corner(140.0, 162.0),
    Node.corner(140.0 + 24.0 * (3.0).sqrt(), 138.0),
    Node.box(216.0, 138.0),
    Node.corner(216.0, 48.0),
    Node.corner(264.0, 48.0),
    Node.corner(294.0, 78.0),
    Node.box(336.0, 78.0),
  ]
  obstacles: List<Obstacle> = [
    obstacle(:duct, 0, 72, 66, 28),
    obstacle(:duct, 174, 162, 186, 26),
    obstacle(:duct, 296, 0, 34, 54),
    obstacle(:beam, 120, 0, 10, 136),
    obstacle(:beam, 238, 72, 10, 144),
  ]
  rack = Rack.of([:one_and_a_quarter, :one, :three_quarters, :three_quarters])
  Plan { name: "Workshop feeders", rack, route: Route { nodes }, obstacles }
}

fn corridor() -> Plan {
  Plan {
    name: "Corridor",
    rack: Rack { ..Rack.of([:three_quarters; 6]), gap: inch + inch / 2 },
    route: Route { nodes: [Node.box(18.0, 72.0), Node.box(462.0, 72.0)] },
    obstacles: [obstacle(:duct, 126, 0, 36, 80), obstacle(:duct, 312, 66, 30, 78)],
    ceiling: Ceiling { width: 40 * foot, depth: 12 * foot },
  }
}

fn plant_room() -> Plan {
  nodes: List<Node> = [
    Node.box(24.0, 180.0),
    Node.corner(84.0, 180.0),
    Node.corner(84.0, 40.0),
    Node.corner(180.0, 40.0),
    Node.corner(180.0, 176.0),
    Node.corner(276.0, 176.0),
    Node.box(276.0, 30.0),
  ]
  obstacles: List<Obstacle> = [
    obstacle(:duct, 0, 84, 54, 40),
    obstacle(:duct, 306, 60, 54, 96),
    obstacle(:beam, 126, 72, 12, 144),
    obstacle(:beam, 222, 0, 12, 144),
  ]
  Plan {
    name: "Plant room",
    rack: Rack.of([:two, :two, :one_and_a_half]),
    route: Route { nodes },
    obstacles,
  }
}

fn warehouse() -> Plan {
  nodes: List<Node> = [
    Node.box(30.0, 186.0),
    Node.corner(30.0, 48.0),
    Node.box(168.0, 48.0),
    Node.corner(168.0, 156.0),
    Node.box(336.0, 156.0),
  ]
  obstacles: List<Obstacle> = [
    under(obstacle(:beam, 90, 0, 10, 216), 7, :thirty),
    under(obstacle(:beam, 234, 0, 10, 216), 10, :forty_five),
    under(obstacle(:duct, 258, 0, 20, 184), 6, :forty_five),
  ]
  Plan {
    name: "Warehouse",
    rack: Rack.of([:one, :three_quarters, :three_quarters]),
    route: Route { nodes },
    obstacles,
  }
}

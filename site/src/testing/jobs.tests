// Whole jobs, for the tests that try many of them.
import random { Rng }
import ../rules/geometry { Point, heading }
import ../rules/layout { lay_out }
import ../rules/length { foot, from_inches, inch, to_inches }
import ../rules/plan {
  Ceiling, Crew, Hang, Obstacle, Plan, Position, SaddleAngle, Thickness, least_hang, longest_wall,
  most_hang,
}
import ../rules/rack { Rack, TradeSize }
import ../rules/route { Node, Route }
import ./model { setback_of, width_of }
import ./plans { in_one_shot, plan_of }

// Three jobs in four are usual ones, and the rest take their settings from all that the page
// allows. Every run's bends fit, though a run may cross another, or have a bend that's too long to
// cut. With `has_slight_corners`, half of the corners are under 0.1°.
pub fn drawn_job(seed: Int, has_slight_corners: Bool = false) -> Plan {
  var rng = random.new(seed)
  is_usual = rng.chance(0.75)
  var plan = Plan {
    ..plan_of([]),
    rack: drawn_rack(edit rng, is_usual),
    ceiling: Ceiling { width: longest_wall, depth: longest_wall },
    crew: Crew {
      stock: if is_usual { 10 * foot } else { rng.between(2 * foot, 20 * foot) },
      margin: rng.between(inch / 2, if is_usual { 6 * inch } else { foot }),
      bend_limit: 90 * rng.between(1, 4),
    },
  }

  plan.route = drawn_route(edit rng, plan, has_slight_corners)
  plan
}

fn drawn_rack(edit rng: Rng, is_usual: Bool) -> Rack {
  var sizes = List<TradeSize>()
  for _ in 0..rng.between(1, if is_usual { 6 } else { 10 }) {
    sizes.push(TradeSize.all[rng.below(TradeSize.all.size)])
  }

  var rack = Rack.of(sizes)
  rack.gap = rng.between(inch / 4, if is_usual { 3 * inch } else { foot })
  for size in sizes {
    widest = if is_usual { 2 * size.code_radius } else { 5 * foot }
    if rng.chance(0.75) { rack.shoes[size] = rng.between(size.code_radius, widest) }
  }

  rack
}

// One leg in four has only 0.001" to spare, which it needs since lanes are rounded to 0.0001".
fn drawn_route(edit rng: Rng, plan: Plan, has_slight_corners: Bool) -> Route {
  var nodes: List<Node> = [Node.box(1200.0, 1200.0)], degrees = 15.0 * F64(rng.below(24))
  var taken = plan.box_size() / 2.0
  for legs_left in reverse 0..rng.between(1, 9) {
    last = nodes[nodes.size - 1]
    is_box = legs_left == 0 or rng.chance(0.3)
    turn = if is_box {
      90.0 * F64(rng.between(-1, 1))
    } else if has_slight_corners and rng.chance(0.5) {
      0.2 * (rng.float() - 0.5)
    } else {
      drawn_turn(edit rng)
    }

    needed = if is_box { plan.box_size() / 2.0 } else { setback_of(plan.rack, turn) }
    margin = if is_box or last.kind == :box { to_inches(plan.crew.margin) } else { 0.0 }
    spare = if rng.chance(0.25) { 0.001 } else { 300.0 * rng.float() * rng.float() }
    at = last.at + heading(degrees) * (taken + margin + spare + needed)
    nodes.push(Node { at, kind: if is_box { :box } else { :corner } })
    (degrees, taken) = (degrees + turn, needed)
  }

  Route { nodes }
}

// A dragged corner snaps to a usual angle, or else can have any.
fn drawn_turn(edit rng: Rng) -> F64 {
  size = if rng.chance(0.5) {
    [10.0, 22.5, 30.0, 45.0, 60.0, 90.0][rng.below(6)]
  } else {
    150.0 * rng.float()
  }

  if rng.chance(0.5) { size } else { -size }
}

// With `must_fit`, an obstacle is only kept if it adds no flag but for too much bend.
pub fn job_going_under(seed: Int, must_fit: Bool) -> Plan {
  var plan = drawn_job(seed), rng = random.new(seed)
  plan.crew.bend_limit = 90 * rng.between(4, 12)

  // Most of a drawn job's straights are too short for a saddle.
  (start, scale) = (plan.route.nodes[0].at, max(1.0, 4.0 * rng.float()))
  plan.route = Route {
    nodes: plan.route.nodes.map(node => Node { ..node, at: start + (node.at - start) * scale }),
  }

  flag_count = lay_out(plan).sum(laid => laid.flags.size)
  for _ in 0..(if must_fit { 16 } else { 5 }) {
    plan.obstacles.push(drawn_obstacle(edit rng, plan) else continue)
    if must_fit and lay_out(plan).sum(laid => laid.flags.size) > flag_count { plan.obstacles.pop() }
  }

  plan
}

// It's on a leg or just beside one. Legs go every way, so most cross it slantwise.
fn drawn_obstacle(edit rng: Rng, plan: Plan) -> Obstacle? {
  leg = rng.below(plan.route.leg_count())
  aside = (rng.float() - 0.5) * (width_of(plan.rack) + 8.0)
  at = plan.route.leg(leg).at(plan.route.leg_length(leg) * rng.float(), aside)
  (width, depth) = (rng.between(2 * inch, 12 * inch), rng.between(2 * inch, 40 * inch))
  Obstacle {
    kind: :beam,
    x: try Position.of(from_inches(at.x) - width / 2),
    y: try Position.of(from_inches(at.y) - depth / 2),
    width: Thickness(width),
    depth: Thickness(depth),
    way: :under,
    hang: Hang(rng.between(least_hang, if rng.chance(0.8) { 10 * inch } else { most_hang })),
    angle: SaddleAngle.all[rng.below(SaddleAngle.all.size)],
  }
}

// On so small a grid, routes often cross, double back, leave boxes askew and have no room to bend.
pub type Cell = Int where 0 <= it <= 5
pub type Scribble = List<(Cell, Cell, Bool)> where 2 <= it.size <= 9

pub fn scribbled(scribble: Scribble) -> Plan {
  nodes = List.filled_by(scribble.size, i => {
    (column, row, is_box) = scribble[i]
    at = Point { x: 20.0 + 30.0 * F64(column), y: 20.0 + 30.0 * F64(row) }
    Node { at, kind: if is_box or i == 0 or i == scribble.size - 1 { :box } else { :corner } }
  })

  plan_of(nodes, sizes: [:three_quarters, :three_quarters])
}

// The legs are as short as they can be, but for `spare` inches, so the limit is tight.
pub fn hairpin(rack: Rack, degrees: F64, spare: F64 = 0.0) -> Plan {
  var plan = in_one_shot(Plan { ..plan_of([]), rack })
  plan.crew.stock = 240 * 16
  leg = setback_of(rack, degrees) + plan.box_size() / 2.0 + 2.001 + spare
  at = heading(degrees) * leg
  plan.route = Route { nodes: [Node.box(-leg, 0.0), Node.corner(0.0, 0.0), Node.box(at.x, at.y)] }
  plan
}

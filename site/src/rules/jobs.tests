// Whole jobs, drawn at random, and a plain model of where their pipes belong. The model is worked
// out from README.md, and on purpose shares nothing with the lanes or the track.
import random { Rng }
import ./geometry { Line, Point, heading }
import ./length { foot, inch, to_inches }
import ./plan { Ceiling, Crew, Plan, longest_wall }
import ./plans { plan_of }
import ./rack { Rack, TradeSize }
import ./route { Node, Route, Run }

pub const steps_in_a_curve = 24

pub fn diameter(size: TradeSize) -> F64 { F64(size.diameter) / 10_000.0 }

pub fn shoe_of(rack: Rack, size: TradeSize) -> F64 {
  to_inches(rack.shoes.get(size) else size.code_radius)
}

pub fn width_of(rack: Rack) -> F64 {
  rack.pipes.sum(pipe => diameter(pipe.size) + to_inches(rack.gap)) - to_inches(rack.gap)
}

// How far a pipe's center is to the right of the route.
pub fn offset_of(rack: Rack, pipe: Int) -> F64 {
  before = rack.pipes[..pipe].sum(other => diameter(other.size) + to_inches(rack.gap))
  before + diameter(rack.pipes[pipe].size) / 2.0 - width_of(rack) / 2.0
}

pub fn radius_of(rack: Rack, degrees: F64) -> F64 {
  var radius = 0.0
  for i, pipe in rack.pipes {
    radius = max(radius, shoe_of(rack, pipe.size) + offset_of(rack, i) * (1.0).copysign(degrees))
  }

  radius
}

// How far before and after a corner its curve reaches.
pub fn setback_of(rack: Rack, degrees: F64) -> F64 {
  radius_of(rack, degrees) * (degrees.abs() / 2.0).to_radians().tan()
}

// Places along the middle of a run, from one box's wall to the next, each with its direction. The
// middle is straight between them, to within a hair.
pub fn center_line(plan: Plan, run: Run) -> List<Line> {
  (route, half_box) = (plan.route, plan.box_size() / 2.0)
  (first, last) = (route.leg(run.from), route.leg(run.to - 1))
  var places: List<Line> = [Line { ..first, origin: first.at(half_box) }]
  for corner in run.from + 1..run.to {
    (before, degrees) = (route.leg(corner - 1).direction, route.exact_turn(corner))
    radius = radius_of(plan.rack, degrees).copysign(degrees)
    center =
      route.nodes[corner].at - before * setback_of(plan.rack, degrees) + before.right() * radius
    for step in 0..=steps_in_a_curve {
      direction = before.turned(degrees * F64(step) / F64(steps_in_a_curve))
      places.push(Line { origin: center - direction.right() * radius, direction })
    }
  }

  places + [Line { ..last, origin: last.at(route.leg_length(run.to - 1) - half_box) }]
}

// The same for one pipe's own middle, when its bends are one shot. Each curve rounds the corner
// where the pipe's two lines meet, but for any nudge.
pub fn one_shot_line(plan: Plan, run: Run, pipe: Int, steps: Int = steps_in_a_curve) -> List<Line> {
  (route, half_box, across) = (plan.route, plan.box_size() / 2.0, offset_of(plan.rack, pipe))
  shoe = shoe_of(plan.rack, plan.rack.pipes[pipe].size)
  (first, last) = (route.leg(run.from), route.leg(run.to - 1))
  var places: List<Line> = [Line { ..first, origin: first.at(half_box, across) }]
  for corner in run.from + 1..run.to {
    (before, degrees) = (route.leg(corner - 1).direction, route.exact_turn(corner))
    nudge = before * nudge_of(plan.rack, pipe, degrees)
    radius = shoe.copysign(degrees)
    center = route.nodes[corner].at + before.turned(degrees / 2.0).right() * (
      (across + radius) / (degrees / 2.0).to_radians().cos()
    )
    for step in 0..=steps {
      direction = before.turned(degrees * F64(step) / F64(steps))
      places.push(Line { origin: center + nudge - direction.right() * radius, direction })
    }
  }

  places + [Line { ..last, origin: last.at(route.leg_length(run.to - 1) - half_box, across) }]
}

// Where the bend's room ends, its rounded angle has taken a pipe some way out of its lane. This is
// how far its curve has to move along the first leg for that to be within the limit.
pub fn nudge_of(rack: Rack, pipe: Int, degrees: F64) -> F64 {
  (size, inward) = (degrees.abs(), offset_of(rack, pipe) * (1.0).copysign(degrees))
  arm = setback_of(rack, degrees)
    - (inward + shoe_of(rack, rack.pipes[pipe].size)) * (size / 2.0).to_radians().tan()
  stray = arm * ((size * 10.0).round() / 10.0 - size).to_radians()
  too_much = stray.abs() - setback_of(rack, degrees) / 120.0 / 8.0
  if too_much > 0.0 { too_much.copysign(stray) / size.to_radians().sin() } else { 0.0 }
}

// Three jobs in four are usual ones, and the rest take their settings from all that the page
// allows. Every run's bends fit, though a run may cross another, or have a bend that's too long to
// cut. With `has_slight_corners`, half of the corners are under 0.1°.
pub fn drawn_job(seed: Int, has_slight_corners: Bool = false) -> Plan {
  var rng = random.new(seed)
  is_usual = rng.chance(0.75)
  var plan = Plan {
    ..plan_of([]),
    rack: drawn_rack(edit rng, is_usual),
    ceiling: Ceiling { width: longest_wall, depth: longest_wall },
    crew: Crew {
      stock: if is_usual { 10 * foot } else { rng.between(2 * foot, 20 * foot) },
      margin: rng.between(inch / 2, if is_usual { 6 * inch } else { foot }),
      bend_limit: 90 * rng.between(1, 4),
    },
  }

  plan.route = drawn_route(edit rng, plan, has_slight_corners)
  plan
}

fn drawn_rack(edit rng: Rng, is_usual: Bool) -> Rack {
  var sizes = List<TradeSize>()
  for _ in 0..rng.between(1, if is_usual { 6 } else { 10 }) {
    sizes.push(TradeSize.all[rng.below(TradeSize.all.size)])
  }

  var rack = Rack.of(sizes)
  rack.gap = rng.between(inch / 4, if is_usual { 3 * inch } else { foot })
  for size in sizes {
    widest = if is_usual { 2 * size.code_radius } else { 5 * foot }
    if rng.chance(0.75) { rack.shoes[size] = rng.between(size.code_radius, widest) }
  }

  rack
}

// One leg in four has only 0.001" to spare, which it needs since lanes are rounded to 0.0001".
fn drawn_route(edit rng: Rng, plan: Plan, has_slight_corners: Bool) -> Route {
  var nodes: List<Node> = [Node.box(1200.0, 1200.0)], degrees = 15.0 * F64(rng.below(24))
  var taken = plan.box_size() / 2.0
  for legs_left in reverse 0..rng.between(1, 9) {
    last = nodes[nodes.size - 1]
    is_box = legs_left == 0 or rng.chance(0.3)
    turn = if is_box {
      90.0 * F64(rng.between(-1, 1))
    } else if has_slight_corners and rng.chance(0.5) {
      0.2 * (rng.float() - 0.5)
    } else {
      drawn_turn(edit rng)
    }

    needed = if is_box { plan.box_size() / 2.0 } else { setback_of(plan.rack, turn) }
    margin = if is_box or last.kind == :box { to_inches(plan.crew.margin) } else { 0.0 }
    spare = if rng.chance(0.25) { 0.001 } else { 300.0 * rng.float() * rng.float() }
    at = last.at + heading(degrees) * (taken + margin + spare + needed)
    nodes.push(Node { at, kind: if is_box { :box } else { :corner } })
    (degrees, taken) = (degrees + turn, needed)
  }

  Route { nodes }
}

// A dragged corner snaps to a usual angle, or else can have any.
fn drawn_turn(edit rng: Rng) -> F64 {
  size = if rng.chance(0.5) {
    [10.0, 22.5, 30.0, 45.0, 60.0, 90.0][rng.below(6)]
  } else {
    150.0 * rng.float()
  }

  if rng.chance(0.5) { size } else { -size }
}

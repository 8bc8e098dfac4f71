// A plain model of where a job's pipes belong. It's worked out from README.md, and on purpose
// shares nothing with the lanes or the track.
import ../rules/geometry { Line, Point }
import ../rules/length { to_inches }
import ../rules/plan { Obstacle, Plan }
import ../rules/rack { Rack, TradeSize }
import ../rules/route { Route, Run }

pub const steps_in_a_curve = 24

pub fn diameter(size: TradeSize) -> F64 { F64(size.diameter) / 10_000.0 }

pub fn shoe_of(rack: Rack, size: TradeSize) -> F64 {
  to_inches(rack.shoes.get(size) else size.code_radius)
}

pub fn width_of(rack: Rack) -> F64 {
  rack.pipes.sum(pipe => diameter(pipe.size) + to_inches(rack.gap)) - to_inches(rack.gap)
}

// How far a pipe's center is to the right of the route.
pub fn offset_of(rack: Rack, pipe: Int) -> F64 {
  before = rack.pipes[..pipe].sum(other => diameter(other.size) + to_inches(rack.gap))
  before + diameter(rack.pipes[pipe].size) / 2.0 - width_of(rack) / 2.0
}

pub fn radius_of(rack: Rack, degrees: F64) -> F64 {
  var radius = 0.0
  for i, pipe in rack.pipes {
    radius = max(radius, shoe_of(rack, pipe.size) + offset_of(rack, i) * (1.0).copysign(degrees))
  }

  radius
}

// How far before and after a corner its curve reaches.
pub fn setback_of(rack: Rack, degrees: F64) -> F64 {
  radius_of(rack, degrees) * (degrees.abs() / 2.0).to_radians().tan()
}

// Places along the middle of a run, from one box's wall to the next, each with its direction. The
// middle is straight between them, to within a hair.
pub fn center_line(plan: Plan, run: Run) -> List<Line> {
  (route, half_box) = (plan.route, plan.box_size() / 2.0)
  (first, last) = (route.leg(run.from), route.leg(run.to - 1))
  var places: List<Line> = [Line { ..first, origin: first.at(half_box) }]
  for corner in run.from + 1..run.to {
    (before, degrees) = (route.leg(corner - 1).direction, route.exact_turn(corner))
    radius = radius_of(plan.rack, degrees).copysign(degrees)
    center =
      route.nodes[corner].at - before * setback_of(plan.rack, degrees) + before.right() * radius
    for step in 0..=steps_in_a_curve {
      direction = before.turned(degrees * F64(step) / F64(steps_in_a_curve))
      places.push(Line { origin: center - direction.right() * radius, direction })
    }
  }

  places + [Line { ..last, origin: last.at(route.leg_length(run.to - 1) - half_box) }]
}

// The same for one pipe's own middle, when its bends are one shot. Each curve rounds the corner
// where the pipe's two lines meet, but for any nudge.
pub fn one_shot_line(plan: Plan, run: Run, pipe: Int, steps: Int = steps_in_a_curve) -> List<Line> {
  (route, half_box, across) = (plan.route, plan.box_size() / 2.0, offset_of(plan.rack, pipe))
  shoe = shoe_of(plan.rack, plan.rack.pipes[pipe].size)
  (first, last) = (route.leg(run.from), route.leg(run.to - 1))
  var places: List<Line> = [Line { ..first, origin: first.at(half_box, across) }]
  for corner in run.from + 1..run.to {
    (before, degrees) = (route.leg(corner - 1).direction, route.exact_turn(corner))
    nudge = before * nudge_of(plan.rack, pipe, degrees)
    radius = shoe.copysign(degrees)
    center = route.nodes[corner].at + before.turned(degrees / 2.0).right() * (
      (across + radius) / (degrees / 2.0).to_radians().cos()
    )
    for step in 0..=steps {
      direction = before.turned(degrees * F64(step) / F64(steps))
      places.push(Line { origin: center + nudge - direction.right() * radius, direction })
    }
  }

  places + [Line { ..last, origin: last.at(route.leg_length(run.to - 1) - half_box, across) }]
}

// Where the bend's room ends, its rounded angle has taken a pipe some way out of its lane. This is
// how far its curve has to move along the first leg for that to be within the limit.
pub fn nudge_of(rack: Rack, pipe: Int, degrees: F64) -> F64 {
  (size, inward) = (degrees.abs(), offset_of(rack, pipe) * (1.0).copysign(degrees))
  arm = setback_of(rack, degrees)
    - (inward + shoe_of(rack, rack.pipes[pipe].size)) * (size / 2.0).to_radians().tan()
  stray = arm * ((size * 10.0).round() / 10.0 - size).to_radians()
  too_much = stray.abs() - setback_of(rack, degrees) / 120.0 / 8.0
  if too_much > 0.0 { too_much.copysign(stray) / size.to_radians().sin() } else { 0.0 }
}

pub fn distance_to(obstacle: Obstacle, point: Point) -> F64 {
  (low, high) = (obstacle.origin(), obstacle.origin() + obstacle.extent())
  point.distance_to(Point { x: point.x.clamp(low.x, high.x), y: point.y.clamp(low.y, high.y) })
}

// README.md's limit on what rounding the angles can do: for each corner, 1/8" for every 10' of the
// route from there to the box.
pub fn most_drift(route: Route, run: Run) -> F64 {
  var drift = 0.0, remaining = 0.0
  for corner in reverse run.from + 1..run.to {
    remaining += route.leg_length(corner)
    drift += remaining / 120.0 / 8.0
  }

  drift
}

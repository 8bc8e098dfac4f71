// The curve that rounds one of the route's corners, and each pipe's own way round it. Concentric
// pipes start and finish it abreast. With one-shot bends, a pipe makes a tighter curve of its own
// between those two places.
import ./geometry { Line, Point }
import ./length { Tenths, slack_inches, to_tenths }
import ./plan { BendStyle, Plan }
import ./rack { Fine, Lane, Side, fine_to_inches, turning_radius }

// How far a rounded angle may put a pipe off its place: 1/8" for every 10' of route after the
// corner.
const most_drift = 0.125 / 120.0

// `entry` is where the curve starts, and the direction there. `degrees` is negative to the left.
pub data Curve {
  node: Int,
  entry: Line,
  radius: Fine,
  degrees: F64,
  angle: Tenths,
  style: BendStyle,
}

fn side_of(degrees: F64) -> Side {
  if degrees < 0.0 { :left } else { :right }
}

// How far before and after a corner its curve reaches.
pub fn setback(lanes: [Lane], degrees: F64) -> F64 {
  radius = fine_to_inches(turning_radius(lanes, side_of(degrees)))
  radius * (degrees.abs() / 2.0).to_radians().tan()
}

// It has the tightest radius that the whole group can turn on, to its own side. A one-shot bend
// takes the same room.
pub spec fn Curve.suits(self, lanes: [Lane]) -> Bool {
  (every lane in lanes { lane.radius(@radius, @side()) >= lane.shoe })
    and any lane in lanes { lane.radius(@radius, @side()) == lane.shoe }
}

pub fn Curve.of(plan: Plan, node: Int, entry: Line, lanes: [Lane]) -> Curve {
  require not lanes.is_empty()
  claim result.suits(lanes) and result.style == plan.crew.bends
  claim result.angle == plan.route.turn(node)

  degrees = plan.route.exact_turn(node)
  radius = turning_radius(lanes, side_of(degrees))
  Curve { node, entry, radius, degrees, angle: to_tenths(degrees), style: plan.crew.bends }
}

// The claims have their own figure for this, so that a slip in the narrowest gap would break them.
const quarter_of_an_inch: Fine = 2_500

pub spec fn Curve.keeps_apart(self, lanes: [Lane]) -> Bool {
  @style == :concentric
    or @angle == 0
    or every i in 1..lanes.size { @space_between(lanes[i - 1], lanes[i]) >= quarter_of_an_inch }
}

pub fn Curve.side(self) -> Side { side_of(@degrees) }

// The sign of a distance across the route that's toward the inside of the curve.
pub fn Curve.inward(self) -> F64 {
  if @side() == :right { 1.0 } else { -1.0 }
}

fn Curve.inner_and_outer(self, left: Lane, right: Lane) -> (Lane, Lane) {
  if @side() == :right { (right, left) } else { (left, right) }
}

pub fn Curve.innermost(self, lanes: [Lane]) -> Lane {
  @inner_and_outer(lanes[0], lanes[lanes.size - 1]).0
}

pub fn Curve.outermost(self, lanes: [Lane]) -> Lane {
  @inner_and_outer(lanes[0], lanes[lanes.size - 1]).1
}

// How many degrees farther it's bent than it's drawn.
pub fn Curve.rounding(self) -> F64 { F64(@angle.abs()) / 10.0 - @degrees.abs() }

pub fn Curve.radius_of(self, lane: Lane) -> Fine {
  if @style == :one_shot { lane.shoe } else { lane.radius(@radius, @side()) }
}

// How much tighter a pipe's curve is than a concentric one would be.
fn Curve.tightening_of(self, lane: Lane) -> Fine {
  lane.radius(@radius, @side()) - @radius_of(lane)
}

// How many inches after the route's curve a pipe's own starts. It ends as far before the route's.
pub fn Curve.inset_of(self, lane: Lane) -> F64 { @lead_of(lane) + @nudge_of(lane) }

// The inches that a pipe goes straight on, for its tighter curve to round the corner where its own
// two lines meet.
fn Curve.lead_of(self, lane: Lane) -> F64 {
  fine_to_inches(@tightening_of(lane)) * @half_angle().tan()
}

// Rounding the angle swings a pipe about its own curve. In a wide group that can be far beyond the
// route's corner, so the curve is moved this many inches along its leg, to take up any swing that's
// over the limit.
fn Curve.nudge_of(self, lane: Lane) -> F64 {
  swing = fine_to_inches(@tightening_of(lane)) * @rounding().to_radians()
  (limit, cos) = (fine_to_inches(@radius) * most_drift, @half_angle().cos())
  (swing - swing.clamp(-limit, limit)) / (2.0 * cos * cos)
}

// In radians.
fn Curve.half_angle(self) -> F64 { (@degrees.abs() / 2.0).to_radians() }

// The curve that one pipe follows at its offset. It's still measured to the route, so its radius is
// negative if its center is between the route and the pipe.
pub fn Curve.made_by(self, lane: Lane) -> Curve {
  entry = Line { ..@entry, origin: @entry.at(@inset_of(lane)) }
  Curve { ..self, entry, radius: @radius - @tightening_of(lane) }
}

// The least space between two neighbors in the curve, as they're drawn.
pub fn Curve.space_between(self, left: Lane, right: Lane) -> Fine {
  (inner, outer) = @inner_and_outer(left, right)

  // The inner pipe's center is this far ahead of the outer one's, and this much nearer the first
  // leg. They're closest where they cross the line through both centers, or else at an end.
  ahead = @inset_of(inner) - @inset_of(outer)
  outward = fine_to_inches(@tightening_of(inner) - @tightening_of(outer))
  whole = @degrees.abs().to_radians()
  var lost = 0.0
  for turned in [ahead.atan2(outward).clamp(0.0, whole), whole] {
    lost = max(lost, ahead * turned.sin() - outward * (1.0 - turned.cos()))
  }

  right.left_edge() - left.right_edge() - ((lost - slack_inches) * 10_000.0).ceil().to_int_clamped()
}

pub fn Curve.center(self) -> Point {
  @entry.at(0.0, fine_to_inches(if @side() == :right { @radius } else { -@radius }))
}

// The point that's `across` inches to the right of the route, and `share` of the way round.
pub fn Curve.at(self, share: F64, across: F64) -> Point {
  @center() + (@entry.at(0.0, across) - @center()).turned(@degrees * share)
}

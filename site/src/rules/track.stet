// A run's shape once its corners are rounded: straights and curves in turn. Every pipe follows it
// at its own offset, so all of them start and finish each curve abreast.
import ./geometry { Line, Point }
import ./length { Tenths, to_inches }
import ./plan { Margin, Plan }
import ./rack { Fine, Lane, Side, fine_to_inches, turning_radius }
import ./route { Run }

// What's left of a leg between its curves or boxes. The length is negative if they don't fit.
pub data Straight { leg: Int, line: Line, length: F64 }

// `entry` is where the curve starts, and the direction there. `degrees` is negative to the left.
pub data Curve { node: Int, entry: Line, radius: Fine, degrees: F64, angle: Tenths }

// Curve number i comes after straight number i.
pub data Track { straights: List<Straight>, curves: List<Curve> }

// Which way a bend goes, for someone who's upright and walking the route. `hour` is where that is on
// a clock that they hold in front of them.
pub table Direction | hour: Int {
  right             | 3
  down              | 6
  left              | 9
  up                | 12
}

pub fn side_of(degrees: F64) -> Side {
  if degrees < 0.0 { :left } else { :right }
}

// How far before and after a corner its curve reaches.
pub fn setback(lanes: [Lane], degrees: F64) -> F64 {
  radius = fine_to_inches(turning_radius(lanes, side_of(degrees)))
  radius * (degrees.abs() / 2.0).to_radians().tan()
}

// Each curve has the tightest radius that the whole group can turn on, to its own side.
pub spec fn Track.suits(self, lanes: [Lane]) -> Bool {
  every curve in @curves {
    (every lane in lanes { lane.radius(curve.radius, curve.side()) >= lane.shoe })
      and any lane in lanes { lane.radius(curve.radius, curve.side()) == lane.shoe }
  }
}

pub fn Track.of(plan: Plan, run: Run) -> Track {
  require 0 <= run.from < run.to < plan.route.nodes.size
  claim result.curves.sum(curve => curve.angle.abs()) == plan.route.total_bend(run.from, run.to)
  claim result.suits(plan.rack.lanes())

  (route, lanes) = (plan.route, plan.rack.lanes())
  var straights = List<Straight>(), curves = List<Curve>()
  var start = plan.box_size() / 2.0
  for leg in run.from..run.to {
    invariant leg < run.to
    invariant curves.sum(curve => curve.angle.abs()) == route.total_bend(run.from, leg + 1)

    (line, node) = (route.leg(leg), leg + 1)
    degrees = route.exact_turn(node)
    cut_back = if node == run.to { plan.box_size() / 2.0 } else { setback(lanes, degrees) }
    end = route.leg_length(leg) - cut_back
    straights.push(Straight {
      leg,
      line: Line { ..line, origin: line.at(start) },
      length: end - start,
    })

    if node == run.to { break }

    radius = turning_radius(lanes, side_of(degrees))
    entry = Line { ..line, origin: line.at(end) }
    curves.push(Curve { node, entry, radius, degrees, angle: route.turn(node) })
    start = cut_back
  }

  Track { straights, curves }
}

// A millionth of an inch is allowed for floating-point error.
pub spec fn Straight.is_at_least(self, inches: F64) -> Bool { inches - @length < 1e-6 }

// No two curves overlap, and there's `margin` of straight pipe at each box.
pub spec fn Track.fits(self, margin: Margin) -> Bool {
  every i in 0..@straights.size { @is_long_enough(i, margin) }
}

pub spec fn Track.is_long_enough(self, index: Int, margin: Margin) -> Bool {
  needed = if 0 < index < @straights.size - 1 { 0.0 } else { F64(margin) / 16.0 }
  @straights.get(index) is some(straight) and straight.is_at_least(needed)
}

// How many inches longer a straight would have to be, which is 0 if it's long enough. Two curves
// may follow each other directly, but a box's connector needs straight pipe.
pub fn Track.shortfall(self, index: Int, plan: Plan) -> F64 {
  claim (result == 0.0) == @is_long_enough(index, plan.crew.margin)

  is_at_box = index == 0 or index == @straights.size - 1
  missing = (if is_at_box { to_inches(plan.crew.margin) } else { 0.0 }) - @straights[index].length
  if missing < 1e-6 { 0.0 } else { missing }
}

pub fn Curve.side(self) -> Side { side_of(@degrees) }

pub fn Curve.direction(self) -> Direction {
  if @side() == :left { :left } else { :right }
}

pub fn Curve.radius_of(self, lane: Lane) -> Fine { lane.radius(@radius, @side()) }

pub fn Curve.center(self) -> Point {
  @entry.at(0.0, fine_to_inches(if @side() == :right { @radius } else { -@radius }))
}

// The point that's `across` inches to the right of the route, and `share` of the way round.
pub fn Curve.at(self, share: F64, across: F64) -> Point {
  @center() + (@entry.at(0.0, across) - @center()).turned(@degrees * share)
}

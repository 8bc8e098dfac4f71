// A run's shape once its corners are rounded: straights and curves in turn. Every pipe follows it
// at its own offset. A straight may dip under obstacles on its way.
import ./curve { Curve, setback }
import ./geometry { Line, Point }
import ./length { Tenths, is_bend, slack_inches, to_inches }
import ./plan { BendStyle, Margin, Plan, SaddleAngle }
import ./rack { Fine, Lane }
import ./route { Run }
import ./saddle { Saddle, saddles_along, shot_setback }

// What the claims allow for floating-point error. It's apart from the code's own slack, so that
// loosening that would break them.
const millionth_of_an_inch = 1e-6

// What's left of a leg between its curves or boxes. The length is negative if they don't fit.
pub data Straight { leg: Int, line: Line, length: F64, saddles: List<Saddle> }

// A turn that every pipe makes: one of the route's curves, or one of a saddle's four.
pub type Turn = sideways(Curve) | down(SaddleAngle) | up(SaddleAngle)

// A straight, or the part of it that ends at a saddle's corner. `line` is the whole straight's, and
// `profile` is this part from the side.
pub data Stretch { leg: Int, line: Line, profile: Line, length: F64 }

// From above, curve number i comes after straight number i. Along a pipe, turn number i comes after
// stretch number i.
pub data Track {
  straights: List<Straight>,
  curves: List<Curve>,
  stretches: List<Stretch>,
  turns: List<Turn>,
}

// Which way a bend goes, for someone who's upright and walking the route. `hour` is where that is
// on a clock that they hold in front of them.
pub table Direction | hour: Int {
  right             | 3
  down              | 6
  left              | 9
  up                | 12
}

pub spec fn Track.suits(self, lanes: [Lane]) -> Bool {
  every curve in @curves { curve.suits(lanes) }
}

pub spec fn Track.is_bent_as(self, style: BendStyle) -> Bool {
  every curve in @curves { curve.style == style }
}

// The sideways turns are just the route's curves, and the rest are four for each saddle, in order.
pub spec fn Track.has_every_turn(self) -> Bool {
  identical(sideways_among(@turns), @curves)
    and identical(upright_among(@turns), saddle_turns(@straights))
}

spec fn sideways_among(turns: [Turn]) -> [Curve] { turns.filter_map(turn => turn.curve()) }
spec fn upright_among(turns: [Turn]) -> [Turn] { turns.filter(turn => turn is not :sideways(_)) }

spec fn saddle_turns(straights: [Straight]) -> [Turn] {
  straights.flat_map(straight => four_each(straight.saddles))
}

spec fn four_each(saddles: [Saddle]) -> [Turn] {
  saddles.flat_map(it => [Turn.down(it.angle), :up(it.angle), :up(it.angle), :down(it.angle)])
}

pub spec fn total_turn(turns: [Turn]) -> Int { turns.sum(turn => turn.angle()) }

pub fn Track.of(plan: Plan, run: Run) -> Track {
  require 0 <= run.from < run.to < plan.route.nodes.size
  claim result.curves.sum(curve => curve.angle.abs()) == plan.route.total_bend(run.from, run.to)
  claim total_turn(result.turns) == plan.route.total_bend(run.from, run.to) + result.saddle_bend()
  claim result.suits(plan.rack.lanes()) and result.has_every_turn()
  claim result.is_bent_as(plan.crew.bends)

  (route, lanes) = (plan.route, plan.rack.lanes())
  var straights = List<Straight>(), curves = List<Curve>(), turns = List<Turn>()
  var start = plan.box_size() / 2.0
  for leg in run.from..run.to {
    invariant leg < run.to
    invariant curves.sum(curve => curve.angle.abs()) == route.total_bend(run.from, leg + 1)
    invariant total_turn(turns) == route.total_bend(run.from, leg + 1) + straights.sum(bend_of)
    invariant identical(sideways_among(turns), curves)
    invariant identical(upright_among(turns), saddle_turns(straights))
    invariant every curve in curves { curve.suits(lanes) and curve.style == plan.crew.bends }

    (line, node) = (route.leg(leg), leg + 1)
    degrees = route.exact_turn(node)
    cut_back = if node == run.to { plan.box_size() / 2.0 } else { setback(lanes, degrees) }
    end = route.leg_length(leg) - cut_back
    (onward, length) = (Line { ..line, origin: line.at(start) }, end - start)
    saddles = saddles_along(plan, onward, length)
    turns.append(turns_of(saddles))
    straights.push(Straight { leg, line: onward, length, saddles })

    if node == run.to { break }

    curve = Curve.of(plan, node, Line { ..line, origin: line.at(end) }, lanes)
    curves.push(curve)
    turns.push(:sideways(curve))
    start = cut_back
  }

  Track { straights, curves, stretches: straights.flat_map(stretches_of), turns }
}

fn turns_of(saddles: [Saddle]) -> List<Turn> {
  claim identical(upright_among(result), four_each(saddles)) and sideways_among(result).is_empty()
  claim total_turn(result) == saddles.sum(saddle => 4 * saddle.angle.tenths)

  var turns = List<Turn>()
  for saddle in saddles {
    (down, up) = (Turn.down(saddle.angle), Turn.up(saddle.angle))
    turns.extend([down, up, up, down])
  }

  turns
}

fn stretches_of(straight: Straight) -> List<Stretch> {
  var corners: List<Point> = [Point { x: 0.0, y: 0.0 }]
  for saddle in straight.saddles { corners.extend(saddle.corners()) }
  corners.push(Point { x: straight.length, y: 0.0 })
  List.filled_by(corners.size - 1, i => {
    profile = Line.through(corners[i], corners[i + 1])
    Stretch {
      leg: straight.leg,
      line: straight.line,
      profile,
      length: profile.along(corners[i + 1]),
    }
  })
}

pub fn Track.bend_count(self) -> Int { @turns.count(turn => turn.is_bend()) }

pub fn Track.saddle_bend(self) -> Tenths { @straights.sum(bend_of) }

fn bend_of(straight: Straight) -> Tenths { straight.saddles.sum(saddle => 4 * saddle.angle.tenths) }

pub spec fn Straight.is_at_least(self, inches: F64) -> Bool {
  inches - @length < millionth_of_an_inch
}

// No two curves overlap, and there's `margin` of straight pipe at each box.
pub spec fn Track.fits(self, margin: Margin) -> Bool {
  every i in 0..@straights.size { @is_long_enough(i, margin) }
}

pub spec fn Track.is_long_enough(self, index: Int, margin: Margin) -> Bool {
  needed = if 0 < index < @straights.size - 1 { 0.0 } else { F64(margin) / 16.0 }
  @straights.get(index) is some(straight) and straight.is_at_least(needed)
}

// How many inches longer a straight would have to be, which is 0 if it's long enough. Two curves
// may follow each other directly, but a box's connector needs straight pipe.
pub fn Track.shortfall(self, index: Int, plan: Plan) -> F64 {
  claim (result == 0.0) == @is_long_enough(index, plan.crew.margin)

  is_at_box = index == 0 or index == @straights.size - 1
  missing = (if is_at_box { to_inches(plan.crew.margin) } else { 0.0 }) - @straights[index].length
  if missing < slack_inches { 0.0 } else { missing }
}

// Every saddle is deep enough for its curves. It's on its straight, and `margin` from any box.
pub spec fn Track.holds_its_saddles(self, margin: Margin) -> Bool {
  every i, straight in @straights {
    before = if i == 0 { F64(margin) / 16.0 } else { 0.0 }
    after = if i == @straights.size - 1 { F64(margin) / 16.0 } else { 0.0 }
    every saddle in straight.saddles { straight.holds(saddle, before, after) }
  }
}

pub spec fn Straight.holds(self, saddle: Saddle, before: F64, after: F64) -> Bool {
  saddle.is_deep_enough_for(saddle.angle)
    and before - saddle.start() < millionth_of_an_inch
    and saddle.end() + after - @length < millionth_of_an_inch
}

// Neighbors keep 1/4" between them in every bend. Concentric ones keep their whole gap.
pub spec fn Track.keeps_apart(self, lanes: [Lane]) -> Bool {
  every curve in @curves { curve.keeps_apart(lanes) }
}

pub fn Turn.curve(self) -> Curve? {
  if self is :sideways(curve) { curve } else { none }
}

pub fn Turn.direction(self) -> Direction {
  match self {
    :sideways(curve) => if curve.side() == :left { :left } else { :right }
    :down(_) => :down
    :up(_) => :up
  }
}

pub fn Turn.angle(self) -> Tenths {
  match self {
    :sideways(curve) => curve.angle.abs()
    :down(angle) | :up(angle) => angle.tenths
  }
}

pub fn Turn.is_bend(self) -> Bool { is_bend(@angle()) }

// The angle before it's rounded.
pub fn Turn.degrees(self) -> F64 {
  if self is :sideways(curve) { curve.degrees.abs() } else { F64(@angle()) / 10.0 }
}

// Pipes that go down side by side keep their gaps on any radius, so each uses its own bender's.
pub fn Turn.radius_of(self, lane: Lane) -> Fine {
  if self is :sideways(curve) { curve.radius_of(lane) } else { lane.shoe }
}

// How much of the stretch on each side of it a pipe's curve takes. Stretches already stop short for
// the route's own curves, so a tighter curve gives some back.
pub fn Turn.setback_of(self, lane: Lane) -> F64 {
  if self is :sideways(curve) { -curve.inset_of(lane) } else { shot_setback(lane.shoe, @angle()) }
}

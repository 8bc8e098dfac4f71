// What can be wrong with a run, and how each thing is found.
import ./footprint { Patch }
import ./geometry { Point }
import ./length { Sixteenths, Tenths, foot, inch, to_inches }
import ./plan { Margin, Obstacle, Part, Plan, SaddleAngle, Wall }
import ./rack { Gap, Lane, Rack, narrowest_gap, sixteenth, turning_radius }
import ./route { Run }
import ./saddle { Saddle }
import ./track { Curve, Straight, Track }

// The inches that pipes and boxes have to keep from a beam or a duct.
pub const clearance = 1.0

// A flaw in the drawing. Too much bend isn't one of these, since it's about a whole run.
pub type Problem =
  | cramped(short_by: Sixteenths)
  | askew(turn: Tenths)
  | crowded_saddle(under: List<Int>, short_by: Sixteenths, steeper: SaddleAngle?)
  | shallow_saddle(under: List<Int>, cure: Cure)
  | too_close(pipe: Int, least_gap: Gap?)
  | crosses_itself
  | hits(obstacle: Int)
  | leaves_the_room
  | uncuttable(pipe: Int)
  | short_piece(pipe: Int)

// What would mend a saddle that's too shallow: the steepest angle that suits it, or if none does,
// the least hang.
pub type Cure = flatten(SaddleAngle) | deepen(Sixteenths)

// `part` is what to move, and `at` is where to point.
pub data Flag { problem: Problem, part: Part, at: Point }

// The run leaves its first box square to a wall, and its bends fit between its boxes.
pub spec fn can_be_shaped(plan: Plan, run: Run, track: Track) -> Bool {
  plan.route.turn(run.from) is -1800 | -900 | 0 | 900 | 1800 and track.fits(plan.crew.margin)
}

// With any of these the pipes have no shape, so there's nothing to draw or to mark.
pub fn misfits(plan: Plan, run: Run, track: Track) -> List<Flag> {
  claim result.is_empty() == can_be_shaped(plan, run, track)
  claim every flag in result { flag.problem is :cramped(_) | :askew(_) }

  var flags = List<Flag>()
  turn = plan.route.turn(run.from)
  if turn % 900 != 0 {
    flags.push(Flag {
      problem: :askew(turn),
      part: :node(run.from),
      at: plan.route.nodes[run.from].at,
    })
  }

  for i, straight in track.straights {
    missing = track.shortfall(i, plan)
    if missing == 0.0 { continue }
    part = Part.leg(straight.leg)
    flags.push(Flag { problem: :cramped(rounded_up(missing)), part, at: plan.middle_of(part) })
  }

  flags
}

fn rounded_up(inches: F64) -> Sixteenths { (inches * 16.0 - 1e-6).ceil().to_int_clamped(1) }

// With any of these there's nothing to mark either, though the run keeps its shape from above.
pub fn saddle_misfits(track: Track, margin: Margin) -> List<Flag> {
  claim result.is_empty() == track.holds_its_saddles(margin)
  claim every flag in result { flag.problem is :crowded_saddle(..) | :shallow_saddle(..) }

  var flags = List<Flag>()
  for i, straight in track.straights {
    before = if i == 0 { to_inches(margin) } else { 0.0 }
    after = if i == track.straights.size - 1 { to_inches(margin) } else { 0.0 }
    for saddle in straight.saddles { flags.append(misfits_of(saddle, straight, before, after)) }
  }

  flags
}

// `before` and `after` are the inches that have to stay straight at each end of the straight.
fn misfits_of(saddle: Saddle, straight: Straight, before: F64, after: F64) -> List<Flag> {
  claim result.is_empty() == straight.holds(saddle, before, after)
  claim every flag in result { flag.problem is :crowded_saddle(..) | :shallow_saddle(..) }

  // Mending this changes how much room it needs, so that can wait.
  if not saddle.is_deep_enough_for(saddle.angle) {
    at = straight.line.at(((saddle.from + saddle.to) / 2.0).clamp(0.0, straight.length))
    return [Flag { problem: too_shallow(saddle), part: :leg(straight.leg), at }]
  }

  (at_start, at_end) = (before - saddle.start(), saddle.end() + after - straight.length)
  var flags = List<Flag>()
  for (node, along, missing) in [
    (straight.leg, 0.0, at_start),
    (straight.leg + 1, straight.length, at_end),
  ] {
    if missing < 1e-6 { continue }
    steeper = angle_that_saves(saddle, max(at_start, at_end))
    problem = Problem.crowded_saddle(saddle.obstacles(), rounded_up(missing), steeper)
    flags.push(Flag { problem, part: :node(node), at: straight.line.at(along) })
  }

  flags
}

fn too_shallow(saddle: Saddle) -> Problem {
  cure = match SaddleAngle.all.last_where(angle => saddle.is_deep_enough_for(angle)) {
    some(angle) => Cure.flatten(angle)
    none => Cure.deepen(rounded_up(saddle.least_drop_at(saddle.angle)) - inch)
  }

  :shallow_saddle(saddle.obstacles(), cure)
}

// The smallest angle that would take this many inches off each end of a saddle.
fn angle_that_saves(saddle: Saddle, inches: F64) -> SaddleAngle? {
  room = saddle.ramp_at(saddle.angle) - inches
  SaddleAngle.all.first_where(
    angle => saddle.is_deep_enough_for(angle) and saddle.ramp_at(angle) <= room
  )
}

// Pipes that are this close may not pass each other once they're bent, so with any of these there's
// nothing to mark either.
pub fn pinches(plan: Plan, track: Track, lanes: [Lane]) -> List<Flag> {
  claim result.is_empty() == track.keeps_apart(lanes)
  claim every flag in result { flag.problem is :too_close(..) }

  track.curves.filter_map(curve => pinch_in(plan, curve, lanes))
}

fn pinch_in(plan: Plan, curve: Curve, lanes: [Lane]) -> Flag? {
  claim (result is none) == curve.keeps_apart(lanes)
  claim if result is some(flag) { flag.problem is :too_close(..) }

  (pipe, part) = (try pinched_pipe(curve, lanes), Part.node(curve.node))
  Flag { problem: :too_close(pipe, least_gap(plan.rack, curve)), part, at: plan.middle_of(part) }
}

// The left one of the two closest pipes, if they have less than the narrowest gap between them.
fn pinched_pipe(curve: Curve, lanes: [Lane]) -> Int? {
  claim (result is none) == curve.keeps_apart(lanes)

  if curve.style == :concentric or curve.angle == 0 { return none }
  var pinched: Int? = none, least = narrowest_gap * sixteenth
  for i in 1..lanes.size {
    invariant pinched is not none or least == narrowest_gap * sixteenth

    space = curve.space_between(lanes[i - 1], lanes[i])
    if space < least { (pinched, least) = (i - 1, space) }
  }

  pinched
}

// The gap sets the curve's radius and its nudges too, so each one is tried on a curve of its own.
fn least_gap(rack: Rack, curve: Curve) -> Gap? {
  wider = List.filled_by(foot - rack.gap, i => Gap(rack.gap + 1 + i))
  first = wider.partition_point(gap => {
    lanes = Rack { ..copy rack, gap }.lanes()
    pinched_pipe(Curve { ..curve, radius: turning_radius(lanes, curve.side()) }, lanes) is not none
  })

  wider.get(first)
}

// `own` is the run's pipes and its two boxes, and `all` is those of the whole route, with a sketch
// of each run that has no shape.
pub fn clashes(plan: Plan, own: [Patch], all: [Patch]) -> List<Flag> {
  claim every flag in result {
    flag.problem is :hits(_) | :leaves_the_room | :crosses_itself
  }

  var flags = List<Flag>()
  for index, obstacle in plan.obstacles {
    in_the_way = Patch(:obstacle(index), obstacle.outline(room: clearance))
    patch =
      own.first_where(it => it.overlaps(in_the_way) and not dips_under(it, obstacle)) else continue
    flags.push(Flag {
      problem: :hits(index),
      part: patch.part,
      at: patch.meeting_point(in_the_way),
    })
  }

  if own.first_where(it => not plan.ceiling.holds(it.shape)) is some(patch) {
    at = plan.ceiling.nearest(patch.shape.center())
    flags.push(Flag { problem: :leaves_the_room, part: patch.part, at })
  }

  if crossing(own, all) is some(flag) { flags.push(flag) }
  flags
}

// A straight does, but boxes and curves stay at full height.
fn dips_under(patch: Patch, obstacle: Obstacle) -> Bool {
  patch.part is :leg(_) and obstacle.hang_to_clear() is not none
}

pub type Barrier = wall(Wall) | obstacle(Int)
pub data Clash { barrier: Barrier, patch: Patch, is_box: Bool }

// A run's flags only give its first clash with each obstacle, and with any wall. This has them all.
pub fn every_clash(plan: Plan, patches: [Patch]) -> List<Clash> {
  var found = List<(Barrier, Patch)>()
  for index, obstacle in plan.obstacles {
    in_the_way = Patch(:obstacle(index), obstacle.outline(room: clearance))
    for patch in patches {
      if patch.overlaps(in_the_way) and not dips_under(patch, obstacle) {
        found.push((:obstacle(index), patch))
      }
    }
  }

  for patch in patches {
    for wall in Wall.all {
      if patch.shape.corners.any(it => plan.ceiling.is_past(wall, it)) {
        found.push((:wall(wall), patch))
      }
    }
  }

  found.map(((barrier, patch)) => Clash { barrier, patch, is_box: plan.is_box(patch.part) })
}

fn crossing(own: [Patch], all: [Patch]) -> Flag? {
  for patch in own {
    other = all.first_where(it => patch.overlaps(it) and not are_joined(patch, it)) else continue
    return Flag { problem: :crosses_itself, part: patch.part, at: patch.meeting_point(other) }
  }

  none
}

// A leg meets the box or the curve at each of its ends, which isn't a crossing. Nor is it one if a
// sketch cuts into its own box, as it does when a bend is too near, since that run has its own
// flag.
fn are_joined(own: Patch, other: Patch) -> Bool {
  if other.sketch_of is some(run) {
    return own.part == :node(run.from) or own.part == :node(run.to)
  }

  match (own.part, other.part) {
    (:leg(leg), :node(node)) | (:node(node), :leg(leg)) => node == leg or node == leg + 1
    else => own.part == other.part
  }
}

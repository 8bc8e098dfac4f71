// Finds the legs, boxes and saddles that don't fit, and what would mend each.
import ./flags { Cure, Flag, Problem }
import ./length { Sixteenths, inch, slack_inches, slack_sixteenths, to_inches }
import ./plan { Margin, Part, Plan, SaddleAngle }
import ./route { Run }
import ./saddle { Saddle }
import ./track { Straight, Track }

// The run leaves its first box square to a wall, and its bends fit between its boxes.
pub spec fn can_be_shaped(plan: Plan, run: Run, track: Track) -> Bool {
  plan.route.turn(run.from) is -1800 | -900 | 0 | 900 | 1800 and track.fits(plan.crew.margin)
}

// With any of these the pipes have no shape, so there's nothing to draw or to mark.
pub fn shape_misfits(plan: Plan, run: Run, track: Track) -> List<Flag> {
  claim result.is_empty() == can_be_shaped(plan, run, track)
  claim every flag in result { flag.problem is :cramped(_) | :askew(_) }

  var flags = List<Flag>()
  turn = plan.route.turn(run.from)
  if turn % 900 != 0 {
    flags.push(Flag {
      problem: :askew(turn),
      part: :node(run.from),
      at: plan.route.nodes[run.from].at,
    })
  }

  for i, straight in track.straights {
    missing = track.shortfall(i, plan)
    if missing == 0.0 { continue }
    part = Part.leg(straight.leg)
    flags.push(Flag { problem: :cramped(rounded_up(missing)), part, at: plan.middle_of(part) })
  }

  flags
}

fn rounded_up(inches: F64) -> Sixteenths {
  (inches * 16.0 - slack_sixteenths).ceil().to_int_clamped(1)
}

// With any of these there's nothing to mark either, though the run keeps its shape from above.
pub fn saddle_misfits(track: Track, margin: Margin) -> List<Flag> {
  claim result.is_empty() == track.holds_its_saddles(margin)
  claim every flag in result { flag.problem is :crowded_saddle(..) | :shallow_saddle(..) }

  var flags = List<Flag>()
  for i, straight in track.straights {
    before = if i == 0 { to_inches(margin) } else { 0.0 }
    after = if i == track.straights.size - 1 { to_inches(margin) } else { 0.0 }
    for saddle in straight.saddles { flags.append(misfits_of(saddle, straight, before, after)) }
  }

  flags
}

// `before` and `after` are the inches that have to stay straight at each end of the straight.
fn misfits_of(saddle: Saddle, straight: Straight, before: F64, after: F64) -> List<Flag> {
  claim result.is_empty() == straight.holds(saddle, before, after)
  claim every flag in result { flag.problem is :crowded_saddle(..) | :shallow_saddle(..) }

  // Mending this changes how much room it needs, so that can wait.
  if not saddle.is_deep_enough_for(saddle.angle) {
    at = straight.line.at(((saddle.from + saddle.to) / 2.0).clamp(0.0, straight.length))
    return [Flag { problem: too_shallow(saddle), part: :leg(straight.leg), at }]
  }

  (at_start, at_end) = (before - saddle.start(), saddle.end() + after - straight.length)
  var flags = List<Flag>()
  for (node, along, missing) in [
    (straight.leg, 0.0, at_start),
    (straight.leg + 1, straight.length, at_end),
  ] {
    if missing < slack_inches { continue }
    steeper = angle_that_saves(saddle, max(at_start, at_end))
    problem = Problem.crowded_saddle(saddle.obstacles(), rounded_up(missing), steeper)
    flags.push(Flag { problem, part: :node(node), at: straight.line.at(along) })
  }

  flags
}

fn too_shallow(saddle: Saddle) -> Problem {
  cure = match SaddleAngle.all.last_where(angle => saddle.is_deep_enough_for(angle)) {
    some(angle) => Cure.flatten(angle)
    none => Cure.deepen(rounded_up(saddle.least_drop_at(saddle.angle)) - inch)
  }

  :shallow_saddle(saddle.obstacles(), cure)
}

// The smallest angle that would take this many inches off each end of a saddle.
fn angle_that_saves(saddle: Saddle, inches: F64) -> SaddleAngle? {
  room = saddle.ramp_at(saddle.angle) - inches
  SaddleAngle.all.first_where(
    angle => saddle.is_deep_enough_for(angle) and saddle.ramp_at(angle) <= room
  )
}

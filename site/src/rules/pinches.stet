// Finds the one-shot bends that leave two neighbors too close, and the gap that would part them.
import ./curve { Curve }
import ./flags { Flag }
import ./length { foot, is_bend }
import ./plan { Part, Plan }
import ./rack { Gap, Lane, Rack, narrowest_gap, sixteenth, turning_radius }
import ./track { Track }

// Pipes that are this close may not pass each other once they're bent, so with any of these there's
// nothing to mark either.
pub fn pinches(plan: Plan, track: Track, lanes: [Lane]) -> List<Flag> {
  claim result.is_empty() == track.keeps_apart(lanes)
  claim every flag in result { flag.problem is :too_close(..) }

  track.curves.filter_map(curve => pinch_in(plan, curve, lanes))
}

fn pinch_in(plan: Plan, curve: Curve, lanes: [Lane]) -> Flag? {
  claim (result is none) == curve.keeps_apart(lanes)
  claim if result is some(flag) { flag.problem is :too_close(..) }

  (pipe, part) = (try pinched_pipe(curve, lanes), Part.node(curve.node))
  Flag { problem: :too_close(pipe, least_gap(plan.rack, curve)), part, at: plan.middle_of(part) }
}

// The left one of the two closest pipes, if they have less than the narrowest gap between them.
fn pinched_pipe(curve: Curve, lanes: [Lane]) -> Int? {
  claim (result is none) == curve.keeps_apart(lanes)

  if curve.style == :concentric or not is_bend(curve.angle) { return none }
  var pinched: Int? = none, least = narrowest_gap * sixteenth
  for i in 1..lanes.size {
    invariant pinched is not none or least == narrowest_gap * sixteenth

    space = curve.space_between(lanes[i - 1], lanes[i])
    if space < least { (pinched, least) = (i - 1, space) }
  }

  pinched
}

// The gap sets the curve's radius and its nudges too, so each one is tried on a curve of its own.
fn least_gap(rack: Rack, curve: Curve) -> Gap? {
  wider = List.filled_by(foot - rack.gap, i => Gap(rack.gap + 1 + i))
  first = wider.partition_point(gap => {
    lanes = Rack { ..copy rack, gap }.lanes()
    pinched_pipe(Curve { ..curve, radius: turning_radius(lanes, curve.side()) }, lanes) is not none
  })

  wider.get(first)
}

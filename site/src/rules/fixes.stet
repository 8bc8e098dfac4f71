// One-click answers to flags. Each proposes many changes, lays them out, and takes the best of
// those that add no flaw to the drawing. It returns none if there's no such change. A way round may
// still put a run over the limit, which a box can then mend.
import ./clashes { Clash }
import ./dragging { Edit }
import ./flags { Problem }
import ./footprint { Patch }
import ./layout { RunLayout, lay_out }
import ./length { Tenths, to_inches }
import ./placing { box_for_corner, box_on_leg }
import ./plan { Part, Plan, clearance }
import ./route { Route }
import ./steering { advance, corner_at, is_on, sidestep_angles, slide_leg, splice, widest_setback }
import ./track { Straight, Track }

// The inches that a fix leaves beyond the least clearance.
const elbow_room = 2.0

// How good a plan is.
data Score {
  problems: List<Problem>,
  clashes: List<Clash>,
  runs_without_pipes: Int,
  excess: Tenths,
  bend_count: Int,
}

fn score(plan: Plan) -> Score {
  runs = lay_out(plan)
  Score {
    problems: runs.flat_map(laid => laid.flags.map(flag => flag.problem)),
    clashes: runs.flat_map(laid => laid.clashes),
    runs_without_pipes: runs.count(laid => laid.pipes.is_empty()),
    excess: excess_of(plan, runs.map(laid => laid.total_bend)),
    bend_count: runs.sum(laid => laid.track.bend_count()),
  }
}

// The bend that's over the limit, in all of the runs together.
fn excess_of(plan: Plan, totals: [Tenths]) -> Tenths {
  totals.sum(total => max(0, total - plan.crew.limit_in_tenths()))
}

fn Score.count(self, problem: Problem) -> Int { @problems.count(it => it == problem) }

// A run that loses its pipes may hide its clashes, which mustn't pass for mending them. And a flag
// that was there before can hide a new clash, so those are compared one by one.
fn Score.is_no_worse_than(self, before: Score, steered: [Part] = []) -> Bool {
  @runs_without_pipes <= before.runs_without_pipes
    and @problems.all(it => @count(it) <= before.count(it))
    and @clashes.all(clash => before.clashes.any(earlier => excuses(earlier, clash, steered)))
}

// A fix may leave a clash where there was one already. A part that's steered round one obstacle may
// also go on hitting another, wherever that takes it.
fn excuses(earlier: Clash, clash: Clash, steered: [Part]) -> Bool {
  if earlier.barrier != clash.barrier or earlier.is_box != clash.is_box { return false }
  are_in_one_place(earlier.patch, clash.patch)
    or (clash.barrier is :obstacle(_) and steered.has(earlier.patch.part))
}

// A straight between two curves can be too short to overlap anything.
fn are_in_one_place(one: Patch, other: Patch) -> Bool {
  one.overlaps(other) or is_on(one.shape.center(), other.shape.center())
}

// Takes the route round the obstacle that it hits, by sliding a leg or by adding a bypass.
pub fn steer_around(plan: Plan, part: Part, obstacle: Int) -> Edit? {
  legs: List<Int> = match part {
    :leg(leg) => [leg]
    :node(node) if plan.route.nodes[node].kind == :corner => [node - 1, node]
    else => []
  }

  (slides, before) = (short_slides(plan, part), score(plan))
  var good = List<(Edit, Score)>()
  for leg in legs {
    for route in detours(plan, leg, obstacle, slides) {
      change = Edit { plan: Plan { ..plan, route } }
      after = score(change.plan)
      helps = after.count(:hits(obstacle)) < before.count(:hits(obstacle))
      if helps and after.is_no_worse_than(before, steered: [part, :leg(leg)]) {
        good.push((change, after))
      }
    }
  }

  // Of those that are equally good, the first has the shortest sidestep and the handiest angle.
  (try good.min_by(((_, after)) => (after.excess, after.bend_count))).0
}

// A curve that only clips the obstacle may be cleared by a short slide. A one-shot bend reaches
// farther into its corner, so longer ones are tried too, by up to as far as its pipes go straight
// on.
fn short_slides(plan: Plan, part: Part) -> List<F64> {
  var distances: List<F64> = [3.0, 6.0, 12.0]
  curves = plan.route.runs().flat_map(run => Track.of(plan, run).curves)
  if curves.first_where(it => part == :node(it.node) and it.style == :one_shot) is some(curve) {
    inset = plan.rack.lanes().map(lane => curve.inset_of(lane)).max() else panic("there's a pipe")
    for eighths in 1..=8 {
      distance = 12.0 + (inset * F64(eighths) / 8.0).round()
      if not distances.has(distance) { distances.push(distance) }
    }
  }

  distances.flat_map(distance => [-distance, distance])
}

fn detours(plan: Plan, leg: Int, obstacle: Int, slides: List<F64>) -> List<Route> {
  line = plan.route.leg(leg)
  shape = plan.obstacles[obstacle].outline(room: clearance + elbow_room)
  (start, end) = shape.extent(line.direction)
  (left, right) = shape.extent(line.direction.right())
  (along, across) = (line.origin.dot(line.direction), line.origin.dot(line.direction.right()))
  reach = plan.rack.half_width()
  (past_left, past_right) = ((left - across - reach).floor(), (right - across + reach).ceil())
  sides: List<F64> = if -past_left < past_right {
    [past_left, past_right]
  } else {
    [past_right, past_left]
  }

  sides.flat_map(distance => bypasses(plan, leg, start - along, end - along, distance))
    + (sides + slides).filter_map(distance => slide_leg(plan, leg, distance))
}

// A bypass steps over by `distance`, runs straight from `from` to `to` along the leg, and steps
// back.
fn bypasses(plan: Plan, leg: Int, from: F64, to: F64, distance: F64) -> List<Route> {
  line = plan.route.leg(leg)
  sidestep_angles.filter_map(degrees => {
    (setback, slope) = (widest_setback(plan.rack.lanes(), degrees), advance(distance, degrees))
    (first, last) = (from - setback, to + setback)
    corners = [
      line.at(first - slope),
      line.at(first, distance),
      line.at(last, distance),
      line.at(last + slope),
    ]
    splice(plan.route, leg + 1, leg + 1, corners.map(corner_at))
  })
}

// Adds a box to a run, where it takes the most off the excess and divides the bends most evenly.
pub fn relieve(plan: Plan, laid: RunLayout) -> Edit? {
  var proposals = laid.track.curves.filter_map(curve => box_for_corner(plan, curve.node))
  for share in [0.5, 0.3, 0.7, 0.15, 0.85] {
    for leg in laid.run.from..laid.run.to {
      along = (plan.route.leg_length(leg) * share).round()
      proposals.push(box_on_leg(plan, leg, along) else continue)
    }
  }

  for straight in laid.track.straights {
    for along in spots_beside_saddles(plan, straight) {
      proposals.push(box_on_leg(plan, straight.leg, along) else continue)
    }
  }

  // Saddles make many places to try, and cutting the pipes for each would take minutes on a long
  // route. So they're ranked by their bends first.
  before = score(plan)
  ranked = proposals.map(change => (change, burden(change.plan))).sorted_by(((_, rank)) => rank)
  for (change, (excess, _)) in take ranked {
    if excess < before.excess and score(change.plan).is_no_worse_than(before) { return change }
  }

  none
}

// A plan's excess, and the most bend that's in any one run. It cuts no pipes, so it's quick.
fn burden(plan: Plan) -> (Tenths, Tenths) {
  totals = plan.route.runs().map(run => plan.route.bend_in(run) + Track.of(plan, run).saddle_bend())
  (excess_of(plan, totals), totals.max() else 0)
}

// The middle of each part of a straight that its saddles leave at full height, if a box would fit
// there. It's measured along the leg, to the inch where there's room to round.
fn spots_beside_saddles(plan: Plan, straight: Straight) -> List<F64> {
  if straight.saddles.is_empty() { return [] }
  needed = plan.box_size() + 2.0 * to_inches(plan.crew.margin)
  var spots = List<F64>()
  for i in 0..=straight.saddles.size {
    from = if i == 0 { 0.0 } else { straight.saddles[i - 1].end() }
    to = straight.saddles.get(i)?.start() else straight.length
    if to - from < needed { continue }
    middle = plan.route.leg(straight.leg).along(straight.line.at((from + to) / 2.0))
    spots.push(if to - from < needed + 1.0 { middle } else { middle.round() })
  }

  spots
}

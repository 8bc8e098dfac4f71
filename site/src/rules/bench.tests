// Bends real pipe, in effect. It's given only what a bend sheet prints and the bender's radius, and
// the result is held up against the plan.
import ../testing/flagging { is_too_close }
import ../testing/jobs { drawn_job, hairpin }
import ../testing/model { diameter, most_drift, offset_of, setback_of, shoe_of }
import ../testing/plans { in_one_shot, plan_of }
import ./geometry { Line, Point, heading }
import ./layout { RunLayout, lay_out }
import ./length { to_inches }
import ./pieces { Piece }
import ./plan { Crew, Plan }
import ./rack { Gap, Rack, TradeSize, widest_radius }
import ./route { Node, Route, Run, most_nodes }
import ./samples { Sample }

type Turn = Int where -1200 <= it <= 1200
type Job { sizes: List<TradeSize>, gap: Gap, turns: List<(Turn, u8)> }

// The legs are long enough for any of these groups to turn in.
fn Job.plan(self) -> Plan {
  var nodes: List<Node> = [Node.box(0.0, 0.0)], at = Point { x: 150.0, y: 0.0 }, degrees = 0.0
  for (turn, extra) in @turns[..min(4, @turns.size)] {
    nodes.push(Node.corner(at.x, at.y))
    degrees += F64(turn) / 10.0
    at = at + heading(degrees) * (180.0 + F64(extra) / 3.0)
  }

  nodes.push(Node.box(at.x, at.y))
  var plan = plan_of(nodes, sizes: @sizes[..min(3, @sizes.size)] + [TradeSize.half])
  plan.rack.gap = @gap
  plan.crew.stock = 240 * 16
  plan
}

// A place on a bent pipe. The stretches are numbered along it, a straight and a bend in turn.
data Spot { at: Point, direction: Point, stretch: Int = 0 }

fn Spot.go_straight(edit self, inches: F64) { @at = @at + @direction * inches }

fn Spot.go_round(edit self, radius: F64, degrees: F64) {
  center = @at + @direction.right() * radius.copysign(degrees)
  @at = center + (@at - center).turned(degrees)
  @direction = @direction.turned(degrees)
}

// Returns spots along the pipe, which are close together in its curves.
fn bend_by_the_marks(start: Spot, pieces: [Piece], shoe: F64, crew: Crew) -> List<Spot> {
  var spots: List<Spot> = [start], spot = copy start
  for number, piece in pieces {
    var used = 0.0, is_right = true
    for i, step in piece.steps() {
      // After a piece's first bend, the side goes by the rolls.
      is_right = if i == 0 { step.direction == :right } else { is_right != (step.roll is not none) }
      expect step.direction == (if is_right { :right } else { :left })
      expect step.roll is none | some(:over)
      for k, mark in step.marks {
        expect mark.angle > 0
        spot.go_straight(to_inches(mark.at) - used)
        if k == 0 { spot.stretch += 1 }
        spots.push(spot)
        degrees = F64(mark.angle) / 10.0
        for _ in 0..20 {
          spot.go_round(shoe, (if is_right { degrees } else { -degrees }) / 20.0)
          spots.push(spot)
        }

        used = to_inches(mark.at) + shoe * degrees.to_radians()
      }

      spot.stretch += 1
      spots.push(spot)
    }

    expect piece.length() <= crew.stock

    // A coupling gets all of the margin. At a box, rounding a mark and a cut can take a little of
    // it.
    rounding = if number == pieces.size - 1 { 1.0 / 16.0 } else { 0.0 }
    expect piece.steps().all(step => step.marks[0].at >= crew.margin)
    expect piece.bends.is_empty()
      or to_inches(piece.length()) - used >= to_inches(crew.margin) - rounding
    spot.go_straight(to_inches(piece.length()) - used)
    spots.push(spot)
  }

  spots
}

// The distance to a pipe, which is negative if the spot is on its left. Only the stretches
// alongside count, since a route that loops back can bring another part nearer.
fn distance_from(pipe: [Spot], spot: Spot) -> F64 {
  var nearest = F64.infinity()
  for i in 1..pipe.size {
    (from, to) = (pipe[i - 1], pipe[i])
    if (from.stretch - spot.stretch).abs() > 1 { continue }
    (line, length) = (Line.through(from.at, to.at), from.at.distance_to(to.at))
    distance = line.at(line.along(spot.at).clamp(0.0, length)).distance_to(spot.at)
    if distance < nearest.abs() {
      nearest = distance.copysign((spot.at - from.at).dot(from.direction.right()))
    }
  }

  nearest
}

// The same route with each of a run's corners turned to the nearest 0.1°, which is what its marks
// should make. Each leg keeps its length.
fn with_rounded_angles(route: Route, run: Run) -> Route {
  var nodes = copy route.nodes, direction = route.leg(run.from).direction
  for node in run.from + 1..run.to {
    direction = direction.turned(to_a_tenth(route.exact_turn(node)))
    nodes[node + 1].at = nodes[node].at + direction * route.leg_length(node)
  }

  Route { nodes }
}

// That route swings about its corners, but a pipe swings about somewhere in its own curve, which in
// a wide, sharp bend is feet away. This is the most that the difference can come to.
fn pivot_error(plan: Plan, run: Run, across: F64) -> F64 {
  var error = 0.0
  for corner in run.from + 1..run.to {
    degrees = plan.route.exact_turn(corner)
    swing = (to_a_tenth(degrees) - degrees).abs().to_radians()
    error += swing * Point { x: setback_of(plan.rack, degrees), y: across }.length()
  }

  error
}

fn to_a_tenth(degrees: F64) -> F64 { (degrees * 10.0).round() / 10.0 }

fn knockout(route: Route, run: Run, half_box: F64, across: F64) -> Point {
  route.leg(run.to - 1).at(route.leg_length(run.to - 1) - half_box, across)
}

// Returns false for a run that's flagged as one that can't be made.
fn check_run(plan: Plan, laid: RunLayout) -> Bool {
  if laid.flags.any(flag => flag.problem is :crosses_itself | :uncuttable(_)) { return false }
  if plan.crew.bends == :one_shot and is_too_close(laid) { return false }
  expect laid.has_marks() and laid.pipes.size == plan.rack.pipes.size

  (route, run, half_box) = (plan.route, laid.run, plan.box_size() / 2.0)
  (first, rounded) = (route.leg(run.from), with_rounded_angles(route, run))

  // A tape is read to the nearest sixteenth, and each corner may add that error.
  slack = F64(run.to - run.from) / 16.0
  var neighbor: (List<Spot>, F64)? = none
  for i, pipe in plan.rack.pipes {
    (pieces, across) = (laid.pipes[i].pieces, offset_of(plan.rack, i))
    start = Spot { at: first.at(half_box, across), direction: first.direction }
    bent = bend_by_the_marks(start, pieces, shoe_of(plan.rack, pipe.size), plan.crew)
    end = bent[bent.size - 1].at
    expect end.distance_to(knockout(rounded, run, half_box, across))
      <= slack + pivot_error(plan, run, across)
    expect end.distance_to(knockout(route, run, half_box, across)) <= slack + most_drift(route, run)

    bent_in_all =
      pieces.flat_map(piece => piece.steps()).flat_map(step => step.marks).sum(mark => mark.angle)
    expect laid.total_bend == bent_in_all
    expect laid.is_over_limit == (bent_in_all > plan.crew.bend_limit * 10)

    if neighbor is some((left, left_across)) {
      halves = (diameter(plan.rack.pipes[i - 1].size) + diameter(pipe.size)) / 2.0
      for k in 0..bent.size by 10 {
        distance = distance_from(left, bent[k])
        match plan.crew.bends {
          :concentric => expect distance.is_near(across - left_across, 0.125 + slack)
          :one_shot => expect distance >= halves - slack
        }
      }
    }

    neighbor = (bent, across)
  }

  true
}

fn check_on_the_bench(plan: Plan) {
  for laid in lay_out(plan) {
    expect check_run(plan, laid) or laid.flags.any(flag => flag.problem == :crosses_itself)
  }
}

fn check_drawn_job(seed: Int) {
  plan = drawn_job(seed)
  for laid in lay_out(plan) {
    expect not laid.pipes.is_empty()
    _ = check_run(plan, laid)
  }
}

test "pipes that are bent by their marks reach the next box in order, with even gaps" (job: Job) {
  check_on_the_bench(job.plan())
}

test "the widest group reaches its box through a sidestep and a corner" {
  turns: List<(Turn, u8)> = [(300, 0), (-300, 50), (-900, 7), (1200, 200)]
  check_on_the_bench(Job { sizes: [:three, :half, :three], gap: 192, turns }.plan())
}

test "pipes reach their box after a wide bend that doesn't divide evenly among its shots" {
  check_on_the_bench(Job { sizes: [:half, :half, :half], gap: 122, turns: [(-1095, 181)] }.plan())
}

test "pipes keep their gaps on a route that loops back to just beside its first leg" {
  turns: List<(Turn, u8)> = [(-519, 0), (-1178, 155), (-1048, 0), (-1139, 0)]
  check_on_the_bench(Job { sizes: [:two], gap: 61, turns }.plan())
}

test "pipes reach their boxes in a whole job, with its own stock, margin and benders" (seed: Int) {
  check_drawn_job(seed)
}

test "one-shot pipes reach the next box, and stay clear of their neighbors" (seed: Int) {
  plan = in_one_shot(drawn_job(seed))
  for laid in lay_out(plan) { _ = check_run(plan, laid) }
}

test "pipes reach their box after going straight through corners that round to 0°" (
  seed: Int,
  is_one_shot: Bool,
) {
  drawn = drawn_job(seed, has_slight_corners: true)
  plan = if is_one_shot { in_one_shot(drawn) } else { drawn }
  for laid in lay_out(plan) { _ = check_run(plan, laid) }
}

test "few of the generated jobs' runs are kept off the bench by a flag" {
  runs = List.filled_by(200, seed => lay_out(drawn_job(seed))).flat_map(job => job)
  expect runs.count(laid => laid.has_marks()) * 100 >= runs.size * 80
}

// This bench is flat, so the warehouse goes on the one in rolling.tests.
test "the samples pass on the bench" {
  for sample in Sample.all {
    if sample == :warehouse { continue }
    check_on_the_bench(sample.plan())
    check_on_the_bench(in_one_shot(sample.plan()))
  }
}

// The corner is 9.462°, and has 101' of pipe after it.
test "an angle that's rounded moves the far end of a long leg, but by less than the limit" {
  plan = plan_of([Node.box(20.0, 20.0), Node.corner(120.0, 20.0), Node.box(1320.0, 220.0)])
  laid = lay_out(plan)[0]
  start = Spot { at: Point { x: 24.0, y: 20.0 }, direction: heading(0.0) }
  bent = bend_by_the_marks(start, laid.pipes[0].pieces, 4.0, plan.crew)
  miss = bent[bent.size - 1].at.distance_to(knockout(plan.route, laid.run, 4.0, 0.0))
  expect laid.total_bend == 95 and miss.is_near(0.79, 0.01)
  expect most_drift(plan.route, laid.run).is_near(1.27, 0.01)
  check_on_the_bench(plan)
}

test "the limit on rounding holds for a run's most corners, all rounded the same way" {
  degrees = each(0.549, 0.049)
  var nodes: List<Node> = [Node.box(20.0, 20.0)]
  for leg in 0..most_nodes - 1 {
    at = nodes[leg].at + heading(degrees * F64(leg)) * 20.0
    nodes.push(Node { at, kind: if leg == most_nodes - 2 { :box } else { :corner } })
  }

  check_on_the_bench(plan_of(nodes, sizes: [:half, :one]))
}

test "the limit on rounding holds for a wide, sharp bend whose angle is rounded" {
  check_drawn_job(3135047130993)
}

test "an angle that's rounded up on a wide bender leaves the last box its margin" {
  check_drawn_job(122790162268729)
  for tenths in 100..900 {
    var plan = plan_of([])
    plan.rack.shoes[:half] = widest_radius
    (degrees, corner) = (F64(tenths) / 10.0 - 0.049, Node.corner(120.0, 20.0))
    at = corner.at + heading(degrees) * (setback_of(plan.rack, degrees) + 6.0)
    plan.route = Route { nodes: [Node.box(20.0, 20.0), corner, Node { at, kind: :box }] }
    check_on_the_bench(plan)
  }
}

test "a wide group's outer pipe keeps to the limit in a sharp one-shot bend whose angle is rounded" {
  rack = Rack { ..Rack.of([each(TradeSize.half, :three); 10]), gap: each(2 * 16, 12 * 16) }
  degrees = each(10.0, 90.0, 135.0, 150.0, 170.0, -176.0) + each(-0.049, 0.049)
  check_on_the_bench(hairpin(rack, degrees))
}

// These corners aren't rounded, so the limit is just 1/16" for each leg.
test "a one-shot pipe on a wide bender keeps to the limit when its shots are uneven" {
  var rack = Rack.of([:half])
  rack.shoes[:half] = widest_radius
  for tenths in 1501..1700 by 2 {
    for spare in 0..16 {
      plan = hairpin(rack, F64(tenths) / 10.0, spare: F64(spare) / 61.0)
      (laid, first) = (lay_out(plan)[0], plan.route.leg(0))
      start = Spot { at: first.at(4.0), direction: first.direction }
      bent = bend_by_the_marks(start, laid.pipes[0].pieces, 60.0, plan.crew)
      expect bent[bent.size - 1].at.distance_to(knockout(plan.route, laid.run, 4.0, 0.0)) <= 0.125
    }
  }
}

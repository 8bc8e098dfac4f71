// Bends real pipe, in effect. It's given only what a bend sheet prints and the bender's radius, and
// the result is held up against the plan.
import ./geometry { Line, Point, heading }
import ./jobs { drawn_job, offset_of, shoe_of }
import ./layout { RunLayout, lay_out }
import ./length { to_inches }
import ./pieces { Piece }
import ./plan { Crew, Plan }
import ./plans { plan_of }
import ./rack { Gap, TradeSize }
import ./route { Node }
import ./samples { Sample }

type Turn = Int where -1200 <= it <= 1200
type Job { sizes: List<TradeSize>, gap: Gap, turns: List<(Turn, u8)> }

// The legs are long enough for any of these groups to turn in.
fn Job.plan(self) -> Plan {
  var nodes: List<Node> = [Node.box(0.0, 0.0)], at = Point { x: 150.0, y: 0.0 }, degrees = 0.0
  for (turn, extra) in @turns[..min(4, @turns.size)] {
    nodes.push(Node.corner(at.x, at.y))
    degrees += F64(turn) / 10.0
    at = at + heading(degrees) * (180.0 + F64(extra) / 3.0)
  }

  nodes.push(Node.box(at.x, at.y))
  var plan = plan_of(nodes, sizes: @sizes[..min(3, @sizes.size)] + [TradeSize.half])
  plan.rack.gap = @gap
  plan.crew.stock = 240 * 16
  plan
}

// A place on a bent pipe. The stretches are numbered along it, a straight and a bend in turn.
data Spot { at: Point, direction: Point, stretch: Int = 0 }

fn Spot.go_straight(edit self, inches: F64) { @at = @at + @direction * inches }

fn Spot.go_round(edit self, radius: F64, degrees: F64) {
  center = @at + @direction.right() * radius.copysign(degrees)
  @at = center + (@at - center).turned(degrees)
  @direction = @direction.turned(degrees)
}

// Returns spots along the pipe, which are close together in its curves.
fn bend_by_the_marks(start: Spot, pieces: [Piece], shoe: F64, crew: Crew) -> List<Spot> {
  var spots: List<Spot> = [start], spot = copy start
  for number, piece in pieces {
    var used = 0.0, is_right = true
    for i, step in piece.steps() {
      // After a piece's first bend, the side goes by the rolls.
      is_right = if i == 0 { step.side == :right } else { is_right != step.is_rolled }
      expect is_right == (step.side == :right)
      for k, mark in step.marks {
        spot.go_straight(to_inches(mark.at) - used)
        if k == 0 { spot.stretch += 1 }
        spots.push(spot)
        degrees = F64(mark.angle) / 10.0
        for _ in 0..20 {
          spot.go_round(shoe, (if is_right { degrees } else { -degrees }) / 20.0)
          spots.push(spot)
        }

        used = to_inches(mark.at) + shoe * degrees.to_radians()
      }

      spot.stretch += 1
      spots.push(spot)
    }

    expect piece.length() <= crew.stock

    // A coupling gets all of the margin. At a box, rounding a mark and a cut can take a little of
    // it.
    rounding = if number == pieces.size - 1 { 1.0 / 16.0 } else { 0.0 }
    expect piece.steps().all(step => step.marks[0].at >= crew.margin)
    expect piece.bends.is_empty()
      or to_inches(piece.length()) - used >= to_inches(crew.margin) - rounding
    spot.go_straight(to_inches(piece.length()) - used)
    spots.push(spot)
  }

  spots
}

// The distance to a pipe, which is negative if the spot is on its left. Only the stretches
// alongside count, since a route that loops back can bring another part nearer.
fn distance_from(pipe: [Spot], spot: Spot) -> F64 {
  var nearest = F64.infinity()
  for i in 1..pipe.size {
    (from, to) = (pipe[i - 1], pipe[i])
    if (from.stretch - spot.stretch).abs() > 1 { continue }
    (line, length) = (Line.through(from.at, to.at), from.at.distance_to(to.at))
    distance = line.at(line.along(spot.at).clamp(0.0, length)).distance_to(spot.at)
    if distance < nearest.abs() {
      nearest = distance.copysign((spot.at - from.at).dot(from.direction.right()))
    }
  }

  nearest
}

// Returns false for a run that's flagged as one that can't be made.
fn check_run(plan: Plan, laid: RunLayout) -> Bool {
  if laid.flags.any(flag => flag.problem is :crosses_itself | :uncuttable(_)) { return false }
  expect laid.has_marks() and laid.pipes.size == plan.rack.pipes.size

  (route, run, half_box) = (plan.route, laid.run, plan.box_size() / 2.0)
  (first, last) = (route.leg(run.from), run.to - 1)

  // A tape is read to the nearest sixteenth, and each corner may add that error.
  slack = F64(run.to - run.from) / 16.0
  var neighbor: (List<Spot>, F64)? = none
  for i, pipe in plan.rack.pipes {
    (pieces, across) = (laid.pipes[i].pieces, offset_of(plan.rack, i))
    start = Spot { at: first.at(half_box, across), direction: first.direction }
    bent = bend_by_the_marks(start, pieces, shoe_of(plan.rack, pipe.size), plan.crew)
    knockout = route.leg(last).at(route.leg_length(last) - half_box, across)
    expect bent[bent.size - 1].at.distance_to(knockout) <= slack

    bent_in_all =
      pieces.flat_map(piece => piece.steps()).flat_map(step => step.marks).sum(mark => mark.angle)
    expect laid.total_bend == bent_in_all
    expect laid.is_over_limit == (bent_in_all > plan.crew.bend_limit * 10)

    if neighbor is some((left, left_across)) {
      for k in 0..bent.size by 10 {
        expect distance_from(left, bent[k]).is_near(across - left_across, 0.125 + slack)
      }
    }

    neighbor = (bent, across)
  }

  true
}

fn check_on_the_bench(plan: Plan) {
  for laid in lay_out(plan) {
    expect check_run(plan, laid) or laid.flags.any(flag => flag.problem == :crosses_itself)
  }
}

test "pipes that are bent by their marks reach the next box in order, with even gaps" (job: Job) {
  check_on_the_bench(job.plan())
}

test "so do the widest of them, through a sidestep and a corner" {
  turns: List<(Turn, u8)> = [(300, 0), (-300, 50), (-900, 7), (1200, 200)]
  check_on_the_bench(Job { sizes: [:three, :half, :three], gap: 192, turns }.plan())
}

test "so does a wide bend whose angle doesn't divide evenly among its shots" {
  check_on_the_bench(Job { sizes: [:half, :half, :half], gap: 122, turns: [(-1095, 181)] }.plan())
}

test "so does a route that loops back to just beside its first leg" {
  turns: List<(Turn, u8)> = [(-519, 0), (-1178, 155), (-1048, 0), (-1139, 0)]
  check_on_the_bench(Job { sizes: [:two], gap: 61, turns }.plan())
}

test "so do those of a whole job, with its own boxes, stock, margin and benders" (seed: Int) {
  plan = drawn_job(seed)
  for laid in lay_out(plan) {
    expect not laid.pipes.is_empty()
    _ = check_run(plan, laid)
  }
}

test "few of those jobs' runs are kept off the bench by a flag" {
  runs = List.filled_by(200, seed => lay_out(drawn_job(seed))).flat_map(job => job)
  expect runs.count(laid => laid.has_marks()) * 100 >= runs.size * 80
}

test "the samples pass on the bench" {
  for sample in Sample.all { check_on_the_bench(sample.plan()) }
}

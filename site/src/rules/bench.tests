// Bends real pipe, in effect. It's given only what a bend sheet prints and the bender's radius, and
// the result is held up against the plan.
import ./bending { Shot }
import ./geometry { Line, Point, heading }
import ./layout { lay_out }
import ./length { to_inches }
import ./pieces { Piece }
import ./plan { Plan }
import ./plans { plan_of }
import ./rack { Gap, TradeSize }
import ./route { Node }

type Turn = Int where -1200 <= it <= 1200
type Job { sizes: List<TradeSize>, gap: Gap, turns: List<(Turn, u8)> }

// The legs are long enough for any of these groups to turn in.
fn Job.plan(self) -> Plan {
  var nodes: List<Node> = [Node.box(0.0, 0.0)], at = Point { x: 150.0, y: 0.0 }, degrees = 0.0
  for (turn, extra) in @turns[..min(4, @turns.size)] {
    nodes.push(Node.corner(at.x, at.y))
    degrees += F64(turn) / 10.0
    at = at + heading(degrees) * (180.0 + F64(extra) / 3.0)
  }

  nodes.push(Node.box(at.x, at.y))
  var plan = plan_of(nodes, sizes: @sizes[..min(3, @sizes.size)] + [TradeSize.half])
  plan.rack.gap = @gap
  plan.crew.stock = 240 * 16
  plan
}

// The sign is 1 for a bend to the right. After the first bend, it goes by the rolls.
fn signed_marks(piece: Piece) -> List<(Shot, F64)> {
  var marks = List<(Shot, F64)>(), is_right = true
  for i, step in piece.steps() {
    is_right = if i == 0 { step.side == :right } else { is_right != step.is_rolled }
    expect is_right == (step.side == :right)
    for mark in step.marks {
      marks.push((mark, if is_right { 1.0 } else { -1.0 }))
    }
  }

  marks
}

// Returns points along the pipe, which are close together in its curves.
fn bend_by_the_marks(start: Line, pieces: [Piece], shoe: F64) -> List<Point> {
  var points: List<Point> = [start.origin], at = start.origin, direction = start.direction
  for piece in pieces {
    var used = 0.0
    for (mark, sign) in signed_marks(piece) {
      at = at + direction * (to_inches(mark.at) - used)

      // Where shots follow each other directly, rounding can put a mark just inside the last curve.
      if to_inches(mark.at) > used { points.push(at) }

      center = at + direction.right() * (sign * shoe)
      degrees = F64(mark.angle) / 10.0
      for _ in 0..20 {
        at = center + (at - center).turned(sign * degrees / 20.0)
        points.push(at)
      }

      direction = direction.turned(sign * degrees)
      used = to_inches(mark.at) + shoe * degrees.to_radians()
    }

    // The crew's margin is 2", less what rounding a mark and a cut can take from it.
    expect piece.steps().all(step => step.marks[0].at >= 2 * 16)
    expect piece.bends.is_empty() or to_inches(piece.length()) - used >= 2.0 - 1.0 / 16.0
    at = at + direction * (to_inches(piece.length()) - used)
    points.push(at)
  }

  points
}

// The distance to the nearest part of a pipe, which is negative if the point is on its left.
fn distance_from(pipe: [Point], point: Point) -> F64 {
  var nearest = F64.infinity()
  for i in 1..pipe.size {
    (line, length) = (Line.through(pipe[i - 1], pipe[i]), pipe[i - 1].distance_to(pipe[i]))
    distance = line.at(line.along(point).clamp(0.0, length)).distance_to(point)
    if length > 0.05 and distance < nearest.abs() {
      nearest = distance.copysign(line.across(point))
    }
  }

  nearest
}

fn diameter(size: TradeSize) -> F64 { F64(size.diameter) / 10_000.0 }

fn check_on_the_bench(plan: Plan) {
  laid = lay_out(plan)[0]
  if laid.flags.any(flag => flag.problem == :crosses_itself) { return }
  expect laid.has_marks()

  (route, half_box, gap) = (plan.route, plan.box_size() / 2.0, to_inches(plan.rack.gap))
  (first, last) = (route.leg(0), route.leg_count() - 1)
  width = plan.rack.pipes.sum(pipe => diameter(pipe.size) + gap) - gap

  // A tape is read to the nearest sixteenth, and each corner may add that error.
  slack = F64(route.leg_count()) / 16.0
  var edge = -width / 2.0, neighbor: (List<Point>, F64)? = none
  for i, pipe in plan.rack.pipes {
    across = edge + diameter(pipe.size) / 2.0
    edge += diameter(pipe.size) + gap
    start = Line { ..first, origin: first.at(half_box, across) }
    bent = bend_by_the_marks(start, laid.pipes[i].pieces, to_inches(plan.rack.shoe(pipe.size)))
    knockout = route.leg(last).at(route.leg_length(last) - half_box, across)
    expect bent[bent.size - 1].distance_to(knockout) <= slack

    if neighbor is some((left, left_across)) {
      for k in 0..bent.size by 10 {
        expect distance_from(left, bent[k]).is_near(across - left_across, 0.125 + slack)
      }
    }

    neighbor = (bent, across)
  }
}

test "pipes that are bent by their marks reach the next box in order, with even gaps" (job: Job) {
  check_on_the_bench(job.plan())
}

test "so do the widest of them, through a sidestep and a corner" {
  turns: List<(Turn, u8)> = [(300, 0), (-300, 50), (-900, 7), (1200, 200)]
  check_on_the_bench(Job { sizes: [:three, :half, :three], gap: 192, turns }.plan())
}

test "so does a wide bend whose angle doesn't divide evenly among its shots" {
  check_on_the_bench(Job { sizes: [:half, :half, :half], gap: 122, turns: [(-1095, 181)] }.plan())
}

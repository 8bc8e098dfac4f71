import ../testing/flagging { flagged, problems }
import ../testing/jobs { drawn_job, job_going_under }
import ../testing/plans { elbow, in_one_shot, plan_of, round_a_corner }
import ./flags { Flag, Problem }
import ./length { inch }
import ./plan { Part }
import ./rack { Gap, Rack }
import ./route { Node }

fn stairs(middle: Node) -> Plan {
  plan_of([
    Node.box(10.0, 10.0),
    Node.corner(50.0, 10.0),
    Node.corner(50.0, 50.0),
    middle,
    Node.corner(90.0, 90.0),
    Node.corner(130.0, 90.0),
    Node.box(130.0, 130.0),
  ])
}

test "a run is flagged when its bends are over the limit, and not when they equal it" {
  var plan = stairs(Node.corner(90.0, 50.0))
  expect lay_out(plan).map(laid => (laid.total_bend, laid.is_over_limit)) == [(4500, true)]
  plan.crew.bend_limit = 450
  expect not lay_out(plan)[0].is_over_limit
  plan.crew.bend_limit = 449
  expect lay_out(plan)[0].is_over_limit and lay_out(plan)[0].has_marks()
}

test "a box starts the count of degrees again" {
  runs = lay_out(stairs(Node.box(90.0, 50.0)))
  expect runs.map(laid => (laid.total_bend, laid.flag_count())) == [(1800, 0), (1800, 0)]
}

test "a bend that's longer than the stock is flagged" {
  var plan = elbow(sizes: [:half, :three])
  plan.crew.stock = 30 * inch
  expect problems(plan) == [Problem.uncuttable(0)]
  expect not lay_out(plan)[0].has_marks()
}

// The corner fits on 30" of stock. The sidestep doesn't, and has no room for a coupling.
test "an uncuttable pipe is flagged at the bend that's in the way, which needn't be the largest" {
  nodes: List<Node> = [
    Node.box(20.0, 20.0), Node.corner(120.0, 20.0), Node.corner(120.0, 100.0),
    Node.corner(134.0, 108.0), Node.box(134.0, 200.0),
  ]
  var plan = plan_of(nodes, sizes: [:three])
  plan.crew.stock = 30 * inch
  expect flagged(plan) == [(:uncuttable(0), :node(2))]
}

test "a whole stock length from a bend that's flagged as uncuttable has no place for a coupling" (
  seed: Int,
  is_slight: Bool,
) {
  var plan = drawn_job(seed, has_slight_corners: is_slight)
  plan.crew.stock = 36 * inch
  (stock, margin) = (plan.crew.stock, plan.crew.margin)
  for laid in lay_out(plan) {
    for flag in laid.flags {
      (:uncuttable(pipe), :node(node)) = (flag.problem, flag.part) else continue
      spans = laid.pipes[pipe].pipe.bends.map(bend => bend.span)
      earlier = laid.track.curves.count(curve => curve.node < node and curve.angle != 0)
      start = spans[earlier].from - margin
      for spot in start + 1..=start + stock {
        expect spans.any(span => span.from - margin < spot < span.to + margin)
      }
    }
  }
}

// The pipe is 25 7/16" long, and its bend leaves a coupling only the last 1/2" at either end.
test "a piece that's too short for its coupling is flagged" {
  nodes: List<Node> = [Node.box(20.0, 20.0), Node.corner(39.5, 20.0), Node.box(39.5, 39.5)]
  var plan = plan_of(nodes, sizes: [:three])
  plan.crew.stock = 25 * inch
  laid = lay_out(plan)[0]
  expect laid.pipes[0].pieces[1].length() == inch / 2
  expect laid.flags.map(flag => flag.part) == [Part.leg(1)] and laid.has_marks()
}

test "a saddle that has no place for a coupling is flagged on its leg" {
  var job = round_a_corner(24.0)
  (job.crew.stock, job.crew.margin) = (36 * inch, 8 * inch)
  expect flagged(job) == [(:uncuttable(0), :leg(1))] and not lay_out(job)[0].has_marks()
}

// The pipe's first length ends at 144", right on the corner, which is 0.026° to the left.
test "a corner that rounds to 0° keeps no coupling off, and has no roll after it" {
  var plan = plan_of([
    Node.box(20.0, 21.0), Node.corner(144.0, 21.0), Node.corner(188.0, 20.98),
    Node.box(188.0, 80.0),
  ])
  expect lay_out(plan)[0].pipes[0].pieces[0].length() == 120 * inch
  plan.crew.stock = 240 * inch
  steps = lay_out(plan)[0].pipes[0].pieces[0].steps()
  expect steps.map(step => (step.angle, step.roll)) == [(900, none)]
}

fn misfits(laid: RunLayout) -> List<Flag> {
  laid.flags.filter(
    flag => flag.problem is :cramped(_) | :askew(_) | :crowded_saddle(..) | :shallow_saddle(..)
  )
}

// A wider gap takes more room than the job was drawn with.
test "one shot leaves a job's short legs, saddles and degrees as they were" (seed: Int, gap: Gap) {
  var plan = job_going_under(seed, false)
  plan.rack.gap = gap
  (concentric, one_shot) = (lay_out(plan), lay_out(in_one_shot(plan)))
  for i, laid in one_shot {
    expect laid.track.straights == concentric[i].track.straights
    expect misfits(laid) == misfits(concentric[i]) and laid.total_bend == concentric[i].total_bend
  }
}

test "a lone pipe is the same with one-shot bends as with concentric ones" (seed: Int) {
  var plan = job_going_under(seed, true)
  plan.rack = Rack { ..plan.rack, pipes: plan.rack.pipes[..1] }
  expect lay_out(in_one_shot(plan)).map(laid => laid.pipes) == lay_out(plan).map(laid => laid.pipes)
  expect flagged(in_one_shot(plan)) == flagged(plan)
}

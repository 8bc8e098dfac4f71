import ../testing/flagging { flagged, problems }
import ../testing/jobs { drawn_job }
import ../testing/plans { across, beam_at, elbow, is_at, obstacle, plan_of, round_a_corner, under }
import ./flags { Problem }
import ./length { inch }
import ./plan { Obstacle, Part, SaddleAngle }
import ./route { Node }

fn stairs(middle: Node) -> Plan {
  plan_of([
    Node.box(10.0, 10.0),
    Node.corner(50.0, 10.0),
    Node.corner(50.0, 50.0),
    middle,
    Node.corner(90.0, 90.0),
    Node.corner(130.0, 90.0),
    Node.box(130.0, 130.0),
  ])
}

test "a run is flagged when its bends are over the limit, and not when they equal it" {
  var plan = stairs(Node.corner(90.0, 50.0))
  expect lay_out(plan).map(laid => (laid.total_bend, laid.is_over_limit)) == [(4500, true)]
  plan.crew.bend_limit = 450
  expect not lay_out(plan)[0].is_over_limit
  plan.crew.bend_limit = 449
  expect lay_out(plan)[0].is_over_limit and lay_out(plan)[0].has_marks()
}

test "a box starts the count again" {
  runs = lay_out(stairs(Node.box(90.0, 50.0)))
  expect runs.map(laid => (laid.total_bend, laid.flag_count())) == [(1800, 0), (1800, 0)]
}

test "bends that overlap leave a run with no pipes, and it's still flagged for too much bend" {
  var plan = plan_of([
    Node.box(10.0, 10.0),
    Node.corner(50.0, 10.0),
    Node.corner(50.0, 17.0),
    Node.box(90.0, 17.0),
  ])
  plan.crew.bend_limit = 90
  expect problems(plan) == [Problem.cramped(inch)]
  expect lay_out(plan)[0].pipes.is_empty() and lay_out(plan)[0].is_over_limit
}

test "pipes have to leave a box square to its wall" {
  plan = plan_of([Node.box(10.0, 10.0), Node.box(50.0, 10.0), Node.box(90.0, 50.0)])
  expect problems(plan) == [Problem.askew(450)]
  expect lay_out(plan).map(laid => laid.has_marks()) == [true, false]
}

test "pipes keep an inch from an obstacle" {
  var plan = elbow()
  plan.obstacles = [obstacle(:duct, 50, 22, 10, 10)]
  expect problems(plan).is_empty()
  plan.obstacles.push(obstacle(:beam, 70, 21, 10, 10))
  expect problems(plan) == [Problem.hits(1)]
  expect lay_out(plan)[0].flags[0].at.x.is_near(75.0, 0.01)
}

test "a curve can hit an obstacle that the legs would miss" {
  var plan = elbow(sizes: [:three])
  plan.obstacles = [obstacle(:duct, 100, 23, 17, 17)]
  expect flagged(plan) == [(:hits(0), :node(1))]
}

test "a box that's partly through a wall is flagged" {
  expect problems(plan_of([Node.box(4.0, 20.0), Node.box(90.0, 20.0)])).is_empty()
  expect problems(plan_of([Node.box(3.0, 20.0), Node.box(90.0, 20.0)])) == [Problem.leaves_the_room]
}

test "where the route crosses itself, neither run gets marks" {
  plan = plan_of([
    Node.box(10.0, 50.0),
    Node.box(90.0, 50.0),
    Node.corner(90.0, 90.0),
    Node.corner(50.0, 90.0),
    Node.box(50.0, 10.0),
  ])
  expect problems(plan) == [Problem.crosses_itself, :crosses_itself]
  expect lay_out(plan).all(laid => not laid.has_marks() and is_at(laid.flags[0].at, 50.0, 50.0))
}

// Run A–B has a sidestep of 2", which is too short to bend.
fn after_a_cramped_run(rest: List<Node>) -> Plan {
  cramped: List<Node> = [
    Node.box(20.0, 100.0), Node.corner(200.0, 100.0), Node.corner(200.0, 102.0),
    Node.box(300.0, 102.0),
  ]
  plan_of(cramped + rest, sizes: [:three_quarters, :three_quarters])
}

fn crossings(plan: Plan) -> List<Part?> {
  lay_out(plan).map(laid => laid.flags.first_where(flag => flag.problem == :crosses_itself)?.part)
}

test "a run gets no marks if it crosses one that can't be bent" {
  plan = after_a_cramped_run([
    Node.corner(300.0, 200.0), Node.corner(100.0, 200.0), Node.box(100.0, 20.0),
  ])
  [cramped, crossing] = lay_out(plan) else panic("there are two runs")
  expect cramped.flags.size == 1 and cramped.flags[0].problem is :cramped(_)
  expect crossing.flags.map(flag => (flag.problem, flag.part)) == [(:crosses_itself, :leg(5))]
  expect is_at(crossing.flags[0].at, 100.0, 100.0) and not crossing.has_marks()
}

test "nor if its box is in that run's way, though it may stop just short" {
  way_back: List<Node> = [Node.corner(300.0, 200.0), Node.corner(100.0, 200.0)]
  expect crossings(after_a_cramped_run(way_back + [Node.box(100.0, 105.0)])) == [none, Part.node(6)]
  expect crossings(after_a_cramped_run(way_back + [Node.box(100.0, 106.0)])) == [none, none]
}

test "nor if it doubles back along that run, or a later one leaves its box askew and crosses it" {
  expect crossings(after_a_cramped_run([Node.box(250.0, 102.0)]))[1] is not none
  askew = plan_of([
    Node.box(10.0, 50.0), Node.box(90.0, 50.0), Node.corner(130.0, 90.0), Node.box(20.0, 20.0),
  ])
  expect crossings(askew) == [Part.leg(0), none]
}

test "a bend that's too near a box takes no marks from the run on the box's other side" {
  plan = plan_of([
    Node.box(50.0, 10.0), Node.corner(50.0, 50.0), Node.box(53.0, 50.0), Node.box(150.0, 50.0),
  ])
  expect problems(plan) == [Problem.cramped(7 * inch)]
  expect lay_out(plan).map(laid => laid.has_marks()) == [false, true]
}

test "a bend that's longer than the stock is flagged" {
  var plan = elbow(sizes: [:half, :three])
  plan.crew.stock = 30 * inch
  expect problems(plan) == [Problem.uncuttable(0)]
  expect not lay_out(plan)[0].has_marks()
}

// The corner fits on 30" of stock. The sidestep doesn't, and has no room for a coupling.
test "that flag is on the bend that's in the way, which needn't be the largest" {
  nodes: List<Node> = [
    Node.box(20.0, 20.0), Node.corner(120.0, 20.0), Node.corner(120.0, 100.0),
    Node.corner(134.0, 108.0), Node.box(134.0, 200.0),
  ]
  var plan = plan_of(nodes, sizes: [:three])
  plan.crew.stock = 30 * inch
  expect flagged(plan) == [(:uncuttable(0), :node(2))]
}

test "a whole stock length from that bend has no place for a coupling" (
  seed: Int,
  is_slight: Bool,
) {
  var plan = drawn_job(seed, has_slight_corners: is_slight)
  plan.crew.stock = 36 * inch
  (stock, margin) = (plan.crew.stock, plan.crew.margin)
  for laid in lay_out(plan) {
    for flag in laid.flags {
      (:uncuttable(pipe), :node(node)) = (flag.problem, flag.part) else continue
      spans = laid.pipes[pipe].pipe.bends.map(bend => bend.span)
      earlier = laid.track.curves.count(curve => curve.node < node and curve.angle != 0)
      start = spans[earlier].from - margin
      for spot in start + 1..=start + stock {
        expect spans.any(span => span.from - margin < spot < span.to + margin)
      }
    }
  }
}

// The pipe is 25 7/16" long, and its bend leaves a coupling only the last 1/2" at either end.
test "a piece that's too short for its coupling is flagged" {
  nodes: List<Node> = [Node.box(20.0, 20.0), Node.corner(39.5, 20.0), Node.box(39.5, 39.5)]
  var plan = plan_of(nodes, sizes: [:three])
  plan.crew.stock = 25 * inch
  laid = lay_out(plan)[0]
  expect laid.pipes[0].pieces[1].length() == inch / 2
  expect laid.flags.map(flag => flag.part) == [Part.leg(1)] and laid.has_marks()
}

test "nodes on top of each other are flagged, and don't panic" {
  plan = plan_of([Node.box(50.0, 50.0), Node.corner(50.0, 50.0), Node.box(50.0, 50.0)])
  expect problems(plan).any(problem => problem is :cramped(_))
}

// A ramp takes 16.268" at 30°, 11.728" at 45° and 9.815" at 60°. Box B's margin starts at 138".
test "a saddle needs the margin at the last box too, and its flag has an angle that would fit" {
  (x, short_by, steeper) = each(
    (111, 5, some(SaddleAngle.forty_five)),
    (117, 101, some(SaddleAngle.sixty)),
    (118, 117, none),
  )
  expect flagged(across(144, [beam_at(110)])).is_empty()
  expect flagged(across(144, [beam_at(x)])) == [(:crowded_saddle([0], short_by, steeper), :node(1))]
}

// There are 11" for the way down, and 15" for the way up.
test "a saddle that's crowded at both ends is offered one angle, which fits both" {
  expect flagged(across(74, [beam_at(42)]))
    == [(:crowded_saddle([0], 85, :sixty), :node(0)), (:crowded_saddle([0], 21, :sixty), :node(1))]
  expect flagged(across(74, [beam_at(42, angle: :sixty)])).is_empty()
}

// The curve ends 28 1/2" from the top wall.
test "a saddle may start right after a curve, and not in it" {
  var job = round_a_corner(24.0)
  job.obstacles[0].y = 45 * inch + 13
  expect flagged(job).is_empty()
  job.obstacles[0].y = 45 * inch + 12
  expect flagged(job) == [(:crowded_saddle([0], 1, :forty_five), :node(1))]
  expect not lay_out(job)[0].has_marks() and lay_out(job)[0].total_bend == 2100
}

test "a curve or a box still clashes with what's gone under" {
  on_curve = Plan { ..elbow(sizes: [:three]), obstacles: [under(obstacle(:duct, 117, 21, 2, 2))] }
  expect flagged(on_curve) == [(:hits(0), :node(1))]
  expect flagged(across(144, [beam_at(14)])) == [(:hits(0), :node(0))]
}

test "a saddle that doesn't fit hides no other clash" {
  expect flagged(across(144, [beam_at(44), obstacle(:duct, 100, 60, 20, 20)]))
    == [(:crowded_saddle([0], 53, :forty_five), :node(0)), (:hits(1), :leg(0))]
}

// At 60°, the two curves just meet when the drop is the bender's radius.
test "a drop is deep enough when its curves meet" {
  beam = Obstacle { ..beam_at(80, angle: :sixty), hang: 8 * inch + 8 }
  expect flagged(across(144, [beam], sizes: [:half, :two])).is_empty()
  expect flagged(across(144, [Obstacle { ..beam, hang: 8 * inch + 7 }], sizes: [:half, :two]))
    == [(:shallow_saddle([0], :flatten(:forty_five)), :leg(0))]
}

// Two 10° curves on a 5' radius drop 1.823".
test "if no angle suits a drop, the flag gives the least depth that would do" {
  var job = across(336, [Obstacle { ..beam_at(150, angle: :ten), hang: 13 }])
  job.rack.shoes[:three_quarters] = 60 * inch
  expect flagged(job) == [(:shallow_saddle([0], :deepen(14)), :leg(0))]
  job.obstacles[0].hang = 14
  expect flagged(job).is_empty()
}

test "a saddle that has no place for a coupling is flagged on its leg" {
  var job = round_a_corner(24.0)
  (job.crew.stock, job.crew.margin) = (36 * inch, 8 * inch)
  expect flagged(job) == [(:uncuttable(0), :leg(1))] and not lay_out(job)[0].has_marks()
}

// The pipe's first length ends at 144", right on the corner, which is 0.026° to the left.
test "a corner that rounds to 0° keeps no coupling off, and has no roll after it" {
  var plan = plan_of([
    Node.box(20.0, 21.0), Node.corner(144.0, 21.0), Node.corner(188.0, 20.98),
    Node.box(188.0, 80.0),
  ])
  expect lay_out(plan)[0].pipes[0].pieces[0].length() == 120 * inch
  plan.crew.stock = 240 * inch
  steps = lay_out(plan)[0].pipes[0].pieces[0].steps()
  expect steps.map(step => (step.angle, step.roll)) == [(900, none)]
}

test "nor does it bring one-shot pipes too close" {
  nodes: List<Node> = [Node.box(20.0, 20.0), Node.corner(120.0, 20.0), Node.box(220.0, 20.08)]
  var plan = plan_of(nodes, sizes: [:three, :half])
  (plan.crew.bends, plan.rack.gap, plan.rack.shoes[:three]) = (:one_shot, inch / 4, 60 * inch)
  expect lay_out(plan)[0].has_marks()
}

import ./flags { Problem }
import ./jobs { drawn_job }
import ./length { inch }
import ./plan { Part }
import ./plans { elbow, is_at, obstacle, plan_of }
import ./route { Node }

fn problems(plan: Plan) -> List<Problem> {
  lay_out(plan).flat_map(laid => laid.flags.map(flag => flag.problem))
}

fn stairs(middle: Node) -> Plan {
  plan_of([
    Node.box(10.0, 10.0),
    Node.corner(50.0, 10.0),
    Node.corner(50.0, 50.0),
    middle,
    Node.corner(90.0, 90.0),
    Node.corner(130.0, 90.0),
    Node.box(130.0, 130.0),
  ])
}

test "a run is flagged when its bends are over the limit, and not when they equal it" {
  var plan = stairs(Node.corner(90.0, 50.0))
  expect lay_out(plan).map(laid => (laid.total_bend, laid.is_over_limit)) == [(4500, true)]
  plan.crew.bend_limit = 450
  expect not lay_out(plan)[0].is_over_limit
  plan.crew.bend_limit = 449
  expect lay_out(plan)[0].is_over_limit and lay_out(plan)[0].has_marks()
}

test "a box starts the count again" {
  runs = lay_out(stairs(Node.box(90.0, 50.0)))
  expect runs.map(laid => (laid.total_bend, laid.flag_count())) == [(1800, 0), (1800, 0)]
}

test "bends that overlap leave a run with no pipes, and it's still flagged for too much bend" {
  var plan = plan_of([
    Node.box(10.0, 10.0),
    Node.corner(50.0, 10.0),
    Node.corner(50.0, 17.0),
    Node.box(90.0, 17.0),
  ])
  plan.crew.bend_limit = 90
  expect problems(plan) == [Problem.cramped(inch)]
  expect lay_out(plan)[0].pipes.is_empty() and lay_out(plan)[0].is_over_limit
}

test "pipes have to leave a box square to its wall" {
  plan = plan_of([Node.box(10.0, 10.0), Node.box(50.0, 10.0), Node.box(90.0, 50.0)])
  expect problems(plan) == [Problem.askew(450)]
  expect lay_out(plan).map(laid => laid.has_marks()) == [true, false]
}

test "pipes keep an inch from an obstacle" {
  var plan = elbow()
  plan.obstacles = [obstacle(:duct, 50, 22, 10, 10)]
  expect problems(plan).is_empty()
  plan.obstacles.push(obstacle(:beam, 70, 21, 10, 10))
  expect problems(plan) == [Problem.hits(1)]
  expect lay_out(plan)[0].flags[0].at.x.is_near(75.0, 0.01)
}

test "a curve can hit an obstacle that the legs would miss" {
  var plan = elbow(sizes: [:three])
  plan.obstacles = [obstacle(:duct, 100, 23, 17, 17)]
  expect lay_out(plan)[0].flags.map(flag => (flag.problem, flag.part)) == [(:hits(0), :node(1))]
}

test "a box that's partly through a wall is flagged" {
  expect problems(plan_of([Node.box(4.0, 20.0), Node.box(90.0, 20.0)])).is_empty()
  expect problems(plan_of([Node.box(3.0, 20.0), Node.box(90.0, 20.0)])) == [Problem.leaves_the_room]
}

test "where the route crosses itself, neither run gets marks" {
  plan = plan_of([
    Node.box(10.0, 50.0),
    Node.box(90.0, 50.0),
    Node.corner(90.0, 90.0),
    Node.corner(50.0, 90.0),
    Node.box(50.0, 10.0),
  ])
  expect problems(plan) == [Problem.crosses_itself, :crosses_itself]
  expect lay_out(plan).all(laid => not laid.has_marks() and is_at(laid.flags[0].at, 50.0, 50.0))
}

// Run A–B has a sidestep of 2", which is too short to bend.
fn after_a_cramped_run(rest: List<Node>) -> Plan {
  cramped: List<Node> = [
    Node.box(20.0, 100.0), Node.corner(200.0, 100.0), Node.corner(200.0, 102.0),
    Node.box(300.0, 102.0),
  ]
  plan_of(cramped + rest, sizes: [:three_quarters, :three_quarters])
}

fn crossings(plan: Plan) -> List<Part?> {
  lay_out(plan).map(laid => laid.flags.first_where(flag => flag.problem == :crosses_itself)?.part)
}

test "a run gets no marks if it crosses one that can't be bent" {
  plan = after_a_cramped_run([
    Node.corner(300.0, 200.0), Node.corner(100.0, 200.0), Node.box(100.0, 20.0),
  ])
  [cramped, crossing] = lay_out(plan) else panic("there are two runs")
  expect cramped.flags.size == 1 and cramped.flags[0].problem is :cramped(_)
  expect crossing.flags.map(flag => (flag.problem, flag.part)) == [(:crosses_itself, :leg(5))]
  expect is_at(crossing.flags[0].at, 100.0, 100.0) and not crossing.has_marks()
}

test "nor if its box is in that run's way, though it may stop just short" {
  way_back: List<Node> = [Node.corner(300.0, 200.0), Node.corner(100.0, 200.0)]
  expect crossings(after_a_cramped_run(way_back + [Node.box(100.0, 105.0)])) == [none, Part.node(6)]
  expect crossings(after_a_cramped_run(way_back + [Node.box(100.0, 106.0)])) == [none, none]
}

test "nor if it doubles back along that run, or a later one leaves its box askew and crosses it" {
  expect crossings(after_a_cramped_run([Node.box(250.0, 102.0)]))[1] is not none
  askew = plan_of([
    Node.box(10.0, 50.0), Node.box(90.0, 50.0), Node.corner(130.0, 90.0), Node.box(20.0, 20.0),
  ])
  expect crossings(askew) == [Part.leg(0), none]
}

test "a bend that's too near a box takes no marks from the run on the box's other side" {
  plan = plan_of([
    Node.box(50.0, 10.0), Node.corner(50.0, 50.0), Node.box(53.0, 50.0), Node.box(150.0, 50.0),
  ])
  expect problems(plan) == [Problem.cramped(7 * inch)]
  expect lay_out(plan).map(laid => laid.has_marks()) == [false, true]
}

test "a bend that's longer than the stock is flagged" {
  var plan = elbow(sizes: [:half, :three])
  plan.crew.stock = 30 * inch
  expect problems(plan) == [Problem.uncuttable(0)]
  expect not lay_out(plan)[0].has_marks()
}

// The corner fits on 30" of stock. The sidestep doesn't, and has no room for a coupling.
test "that flag is on the bend that's in the way, which needn't be the largest" {
  nodes: List<Node> = [
    Node.box(20.0, 20.0), Node.corner(120.0, 20.0), Node.corner(120.0, 100.0),
    Node.corner(134.0, 108.0), Node.box(134.0, 200.0),
  ]
  var plan = plan_of(nodes, sizes: [:three])
  plan.crew.stock = 30 * inch
  expect lay_out(plan)[0].flags.map(flag => (flag.problem, flag.part))
    == [(:uncuttable(0), :node(2))]
}

test "a whole stock length from that bend has no place for a coupling" (seed: Int) {
  var plan = drawn_job(seed)
  plan.crew.stock = 36 * inch
  (stock, margin) = (plan.crew.stock, plan.crew.margin)
  for laid in lay_out(plan) {
    for flag in laid.flags {
      (:uncuttable(pipe), :node(node)) = (flag.problem, flag.part) else continue
      spans = laid.pipes[pipe].pipe.bends.map(bend => bend.span)
      start = spans[node - laid.run.from - 1].from - margin
      for spot in start + 1..=start + stock {
        expect spans.any(span => span.from - margin < spot < span.to + margin)
      }
    }
  }
}

// The pipe is 25 7/16" long, and its bend leaves a coupling only the last 1/2" at either end.
test "a piece that's too short for its coupling is flagged" {
  nodes: List<Node> = [Node.box(20.0, 20.0), Node.corner(39.5, 20.0), Node.box(39.5, 39.5)]
  var plan = plan_of(nodes, sizes: [:three])
  plan.crew.stock = 25 * inch
  laid = lay_out(plan)[0]
  expect laid.pipes[0].pieces[1].length() == inch / 2
  expect laid.flags.map(flag => flag.part) == [Part.leg(1)] and laid.has_marks()
}

test "nodes on top of each other are flagged, and don't panic" {
  plan = plan_of([Node.box(50.0, 50.0), Node.corner(50.0, 50.0), Node.box(50.0, 50.0)])
  expect problems(plan).any(problem => problem is :cramped(_))
}

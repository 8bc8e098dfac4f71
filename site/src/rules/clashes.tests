// The generated tests hold the flags up against the plain model of where the pipes are.
import ../testing/flagging { flagged, has, is_too_close, problems }
import ../testing/jobs { Scribble, drawn_job, scribbled }
import ../testing/model {
  center_line, diameter, distance_to, one_shot_line, radius_of, shoe_of, width_of,
}
import ../testing/plans {
  across, beam_at, elbow, in_one_shot, is_at, obstacle, one_shot_through, plan_of, through, under,
}
import ./flags { Problem }
import ./geometry { Line, Point }
import ./layout { RunLayout, lay_out }
import ./length { from_inches, inch }
import ./plan { Obstacle, Part, Position, WallLength }
import ./route { Node, Run }

test "pipes keep an inch from an obstacle" {
  var plan = elbow()
  plan.obstacles = [obstacle(:duct, 50, 22, 10, 10)]
  expect problems(plan).is_empty()
  plan.obstacles.push(obstacle(:beam, 70, 21, 10, 10))
  expect problems(plan) == [Problem.hits(1)]
  expect lay_out(plan)[0].flags[0].at.x.is_near(75.0, 0.01)
}

test "a curve can hit an obstacle that the legs would miss" {
  var plan = elbow(sizes: [:three])
  plan.obstacles = [obstacle(:duct, 100, 23, 17, 17)]
  expect flagged(plan) == [(:hits(0), :node(1))]
}

test "a box that's partly through a wall is flagged" {
  expect problems(plan_of([Node.box(4.0, 20.0), Node.box(90.0, 20.0)])).is_empty()
  expect problems(plan_of([Node.box(3.0, 20.0), Node.box(90.0, 20.0)])) == [Problem.leaves_the_room]
}

// The box's corner is `out` inches past both the left wall and the top one.
test "a box may be a thousandth of an inch out of the room, measured straight from its corner" {
  (out, is_flagged) = each((0.0007, false), (0.0008, true))
  plan = plan_of([Node.box(4.0 - out, 4.0 - out), Node.box(90.0, 4.0 - out)])
  expect has(lay_out(plan)[0], :leaves_the_room) == is_flagged
}

test "a run has every clash with each wall, though it's flagged only for the first" {
  plan = through([(24, 100), (358, 100), (358, 214), (200, 214), (200, 150)])
  expect flagged(plan) == [(:leaves_the_room, :node(1))]
  found = lay_out(plan)[0].clashes.map(clash => (clash.barrier, clash.patch.part))
  expect found.has((:wall(:right), :leg(1))) and found.has((:wall(:bottom), :leg(2)))
  expect not found.has((:wall(:bottom), :leg(1))) and not found.has((:wall(:right), :leg(2)))
}

test "a curve or a box still clashes with what's gone under" {
  on_curve = Plan { ..elbow(sizes: [:three]), obstacles: [under(obstacle(:duct, 117, 21, 2, 2))] }
  expect flagged(on_curve) == [(:hits(0), :node(1))]
  expect flagged(across(144, [beam_at(14)])) == [(:hits(0), :node(0))]
}

test "a saddle that doesn't fit hides no other clash" {
  expect flagged(across(144, [beam_at(44), obstacle(:duct, 100, 60, 20, 20)]))
    == [(:crowded_saddle([0], 53, :forty_five), :node(0)), (:hits(1), :leg(0))]
}

// Five pipes turn about (110.588, 29.412), and the outer one's edge is 15.177" from there. The
// duct's corner is 16.14" away, and the middle of the group only 9.412".
test "the outer pipe of a curve hits a duct that the rest of the group misses" {
  var plan = elbow(sizes: [:half; 5])
  plan.obstacles = [obstacle(:duct, 122, 8, 10, 10)]
  expect flagged(plan) == [(:hits(0), :node(1))]
  plan.obstacles = [obstacle(:duct, 123, 7, 10, 10)]
  expect lay_out(plan)[0].flags.is_empty()
}

// A 2" duct that has a corner at `at`, and lies on the far side of it.
fn duct_beyond(at: Point, away: Point) -> Obstacle? {
  x = try Position.of(from_inches(if away.x < 0.0 { at.x - 2.0 } else { at.x }))
  y = try Position.of(from_inches(if away.y < 0.0 { at.y - 2.0 } else { at.y }))
  Obstacle { kind: :duct, x, y, width: 2 * inch, depth: 2 * inch }
}

// Ducts all along both sides of a run, `room` inches from its outermost pipes.
fn ducts_along(plan: Plan, places: [Line], room: F64) -> List<Obstacle> {
  across = width_of(plan.rack) / 2.0 + room
  places.flat_map(place => {
    [-1.0, 1.0].filter_map(
      side => duct_beyond(place.at(0.0, side * across), place.direction.right() * side)
    )
  })
}

// Adds a place halfway between each two, so that the straights are tried too.
fn with_middles(places: List<Line>) -> List<Line> {
  places + List.filled_by(places.size - 1, i => Line {
    ..places[i],
    origin: places[i].origin.halfway_to(places[i + 1].origin),
  })
}

test "any duct that's within an inch of a pipe is flagged" (seed: Int) {
  plan = drawn_job(seed)
  for i, run in plan.route.runs() {
    ducts = ducts_along(plan, with_middles(center_line(plan, run)), 0.95)
    laid = lay_out(Plan { ..plan, obstacles: ducts })[i]
    expect laid.flags.count(flag => flag.problem is :hits(_)) == ducts.size
  }
}

test "any duct that's within an inch of a corner of either box is flagged" (seed: Int) {
  plan = drawn_job(seed)
  for i, run in plan.route.runs() {
    ducts = [run.from, run.to].flat_map(box => [45.0, 135.0, 225.0, 315.0].filter_map(degrees => {
      away = plan.route.leg(max(0, box - 1)).direction.turned(degrees)
      duct_beyond(plan.route.nodes[box].at + away * (plan.box_size() / (2.0).sqrt() + 0.95), away)
    }))

    laid = lay_out(Plan { ..plan, obstacles: ducts })[i]
    expect laid.flags.count(flag => flag.problem is :hits(_)) == ducts.size
  }
}

type Degrees = Int where -150 <= it <= 150

// One curve, which is far from both boxes.
fn one_corner(seed: Int, degrees: Degrees) -> Plan {
  end = Point { x: 1200.0, y: 1200.0 } + geometry.heading(F64(degrees)) * 1000.0
  nodes: List<Node> = [Node.box(200.0, 1200.0), Node.corner(1200.0, 1200.0), Node.box(end.x, end.y)]
  Plan { ..drawn_job(seed), route: plan_of(nodes).route }
}

// The inch is added squarely, so it's 1.42" at a duct's corner. A curve's facets add 1% of its
// radius.
test "a duct that's clearly more than an inch away isn't flagged" (seed: Int, degrees: Degrees) {
  plan = one_corner(seed, degrees)
  places = center_line(plan, Run { from: 0, to: 2 })
  room = 1.5 + (radius_of(plan.rack, F64(degrees)) + width_of(plan.rack) / 2.0) / 100.0
  across = (width_of(plan.rack) / 2.0 + room).copysign(-F64(degrees))
  ducts = places[1..places.size - 1].filter_map(
    place => duct_beyond(place.at(0.0, across), place.direction.right() * across)
  )
  expect ducts.size > 0
  expect not lay_out(Plan { ..plan, obstacles: ducts })[0].flags
    .any(flag => flag.problem is :hits(_))
}

test "a curve whose outer pipe is through a wall is flagged" (seed: Int) {
  var plan = one_corner(seed, 135)
  edges = center_line(plan, Run { from: 0, to: 2 })
    .map(place => place.at(0.0, -width_of(plan.rack) / 2.0))
  farthest = from_inches(edges.map(edge => edge.x).max() else panic("a run has places"))
  plan.ceiling.width = WallLength(farthest - 1)
  expect has(lay_out(plan)[0], :leaves_the_room)
  plan.ceiling.width = WallLength(farthest + 3 * inch)
  expect not has(lay_out(plan)[0], :leaves_the_room)
}

// Ducts along one side of a one-shot pipe, `room` inches from it. `side` is 1 for its right.
fn ducts_beside(plan: Plan, places: [Line], pipe: Int, side: F64, room: F64) -> List<Obstacle> {
  across = side * (diameter(plan.rack.pipes[pipe].size) / 2.0 + room)
  places.filter_map(place => duct_beyond(place.at(0.0, across), place.direction.right() * side))
}

// Adds the middles, and places near both ends of each straight.
fn with_leads(places: List<Line>) -> List<Line> {
  var all = with_middles(places)
  for i in 1..places.size {
    (line, length) = (
      Line.through(places[i - 1].origin, places[i].origin),
      places[i - 1].origin.distance_to(places[i].origin),
    )
    if length < 24.0 { continue }
    for along in [3.0, 12.0, length - 12.0, length - 3.0] {
      all.push(Line { ..line, origin: line.at(along) })
    }
  }

  all
}

test "any duct that's within an inch of a one-shot pipe is flagged" (seed: Int) {
  plan = in_one_shot(drawn_job(seed))
  last = plan.rack.pipes.size - 1
  for i, run in plan.route.runs() {
    ducts = [(0, -1.0), (last / 2, 1.0), (last, 1.0)].flat_map(((pipe, side)) => {
      ducts_beside(plan, with_leads(one_shot_line(plan, run, pipe)), pipe, side, 0.95)
    })

    laid = lay_out(Plan { ..plan, obstacles: ducts })[i]
    expect is_too_close(laid) or laid.flags.count(flag => flag.problem is :hits(_)) == ducts.size
  }
}

// On the inside of a bend, a duct's other corners can be nearer the pipe than the one that's
// placed. So each is measured from the curve, and from every inch of the two feet at each end of
// it.
fn clear_ducts(plan: Plan, pipe: Int, side: F64) -> List<Obstacle> {
  size = plan.rack.pipes[pipe].size
  room = 1.5 + shoe_of(plan.rack, size) / 100.0
  places = one_shot_line(plan, Run { from: 0, to: 2 }, pipe)
  curve = places[1..places.size - 1]
  points = curve.map(place => place.origin)
    + List.filled_by(24, i => curve[0].at(-F64(i)))
    + List.filled_by(24, i => curve[curve.size - 1].at(F64(i)))
  ducts = [room + 0.1, room + 1.0].flat_map(it => ducts_beside(plan, curve, pipe, side, it))
  ducts.filter(duct => points.all(point => distance_to(duct, point) > diameter(size) / 2.0 + room))
}

test "a duct that's clearly over an inch from every one-shot pipe isn't flagged" (
  seed: Int,
  degrees: Degrees,
) {
  plan = in_one_shot(one_corner(seed, degrees))
  ducts = clear_ducts(plan, 0, -1.0) + clear_ducts(plan, plan.rack.pipes.size - 1, 1.0)
  laid = lay_out(Plan { ..plan, obstacles: ducts })[0]
  expect ducts.size > 0
  expect is_too_close(laid) or laid.flags.all(flag => flag.problem is not :hits(_))
}

test "a one-shot pipe that's through a wall is flagged" (seed: Int) {
  var plan = in_one_shot(one_corner(seed, 135))
  if is_too_close(lay_out(plan)[0]) { return }
  edges = one_shot_line(plan, Run { from: 0, to: 2 }, 0)
    .map(place => place.at(0.0, -diameter(plan.rack.pipes[0].size) / 2.0))
  farthest = from_inches(edges.map(edge => edge.x).max() else panic("a run has places"))
  plan.ceiling.width = WallLength(farthest - 1)
  expect has(lay_out(plan)[0], :leaves_the_room)
  plan.ceiling.width = WallLength(farthest + inch)
  expect not has(lay_out(plan)[0], :leaves_the_room)
}

test "a one-shot bend reaches a duct that a concentric one misses, and can't go under it" {
  var plan = one_shot_through([(24, 40), (100, 40), (100, 140)], sizes: [:three_quarters; 6])
  plan.obstacles = [each(obstacle(:duct, 105, 11, 24, 24), under(obstacle(:duct, 105, 11, 24, 24)))]
  expect flagged(plan) == [(:hits(0), :node(1))]
  plan.crew.bends = :concentric
  expect lay_out(plan)[0].flags.is_empty()
}

// The large pipe puts the small one on a radius of 13.897", and its own is 4".
test "a small inner pipe leaves more room inside the corner" {
  var plan = elbow(sizes: [:three, :half])
  (plan.rack.gap, plan.rack.shoes[:three]) = (6 * inch, 22 * inch)
  plan.obstacles = [obstacle(:duct, 102, 28, 10, 10)]
  expect has(lay_out(plan)[0], :hits(0)) and lay_out(in_one_shot(plan))[0].flags.is_empty()
}

// A run's middle as it's drawn, or with one-shot bends its first pipe's.
fn strokes(plan: Plan, laid: RunLayout) -> List<(Point, Point)> {
  points = if laid.pipes.is_empty() {
    plan.route.nodes[laid.run.from..laid.run.to + 1].map(node => node.at)
  } else if plan.crew.bends == :one_shot {
    one_shot_line(plan, laid.run, 0).map(place => place.origin)
  } else {
    center_line(plan, laid.run).map(place => place.origin)
  }

  List.filled_by(points.size - 1, i => (points[i], points[i + 1]))
}

fn straddles(one: (Point, Point), other: (Point, Point)) -> Bool {
  line = Line.through(other.0, other.1)
  line.across(one.0) * line.across(one.1) < -1e-6
}

fn check_crossings(plan: Plan) {
  runs = lay_out(plan)
  all = runs.flat_map(laid => strokes(plan, laid))
  for laid in runs {
    if strokes(plan, laid)
        .any(own => all.any(other => straddles(own, other) and straddles(other, own))) {
      expect not laid.has_marks() and (laid.pipes.is_empty() or has(laid, :crosses_itself))
    }
  }
}

test "a run that crosses any part of the route has no marks" (scribble: Scribble) {
  check_crossings(scribbled(scribble))
  check_crossings(in_one_shot(scribbled(scribble)))
}

fn crossing_parts(take nodes: List<Node>) -> List<Part> {
  flags = lay_out(plan_of(nodes))[0].flags
  flags.filter(flag => flag.problem == :crosses_itself).map(flag => flag.part)
}

// It goes round a loop, and ends heading north at `x`, with its box's corner by the first one's.
fn loop_to(x: F64) -> List<Node> {
  [
    Node.box(50.0, 50.0),
    Node.corner(90.0, 50.0),
    Node.corner(90.0, 90.0),
    Node.corner(x, 90.0),
    Node.box(x, 57.0),
  ]
}

test "two boxes that overlap are a crossing" {
  expect crossing_parts(loop_to(43.0)) == [Part.node(0)]
  expect crossing_parts(loop_to(42.0)).is_empty()
}

// Its first and last curves are back to back. They touch if `at` is under 48.16.
fn back_to_back(at: F64) -> List<Node> {
  [
    Node.box(10.0, 50.0),
    Node.corner(50.0, 50.0),
    Node.corner(50.0, 10.0),
    Node.corner(90.0, 10.0),
    Node.corner(90.0, at),
    Node.corner(at, at),
    Node.box(at, 90.0),
  ]
}

test "two curves that only graze each other are a crossing" {
  expect crossing_parts(back_to_back(48.1)) == [Part.node(1)]
  expect crossing_parts(back_to_back(48.3)).is_empty()
}

// The corners are in one place. Each outer pipe reaches 0.61" past it, or stops 0.51" short.
test "two one-shot curves can be a crossing where concentric ones would be clear" {
  plan = plan_of(back_to_back(50.0), sizes: [:half, :half])
  expect lay_out(plan)[0].has_marks() and has(lay_out(in_one_shot(plan))[0], :crosses_itself)
}

test "a route whose legs are all within 90° of each other never crosses itself" (seed: Int) {
  plan = drawn_job(seed)
  directions = List.filled_by(plan.route.leg_count(), leg => plan.route.leg(leg).direction)
  if directions.all(one => directions.all(other => one.dot(other) > -1e-9)) {
    expect not lay_out(plan).any(laid => has(laid, :crosses_itself))
    expect not lay_out(in_one_shot(plan)).any(laid => has(laid, :crosses_itself))
  }
}

test "where the route crosses itself, neither run gets marks" {
  plan = plan_of([
    Node.box(10.0, 50.0),
    Node.box(90.0, 50.0),
    Node.corner(90.0, 90.0),
    Node.corner(50.0, 90.0),
    Node.box(50.0, 10.0),
  ])
  expect problems(plan) == [Problem.crosses_itself, :crosses_itself]
  expect lay_out(plan).all(laid => not laid.has_marks() and is_at(laid.flags[0].at, 50.0, 50.0))
}

// Run A–B has a sidestep of 2", which is too short to bend.
fn after_a_cramped_run(rest: List<Node>) -> Plan {
  cramped: List<Node> = [
    Node.box(20.0, 100.0), Node.corner(200.0, 100.0), Node.corner(200.0, 102.0),
    Node.box(300.0, 102.0),
  ]
  plan_of(cramped + rest, sizes: [:three_quarters, :three_quarters])
}

fn crossings_by_run(plan: Plan) -> List<Part?> {
  lay_out(plan).map(laid => laid.flags.first_where(flag => flag.problem == :crosses_itself)?.part)
}

test "a run gets no marks if it crosses one that can't be bent" {
  plan = after_a_cramped_run([
    Node.corner(300.0, 200.0), Node.corner(100.0, 200.0), Node.box(100.0, 20.0),
  ])
  [cramped, crossing] = lay_out(plan) else panic("there are two runs")
  expect cramped.flags.size == 1 and cramped.flags[0].problem is :cramped(_)
  expect crossing.flags.map(flag => (flag.problem, flag.part)) == [(:crosses_itself, :leg(5))]
  expect is_at(crossing.flags[0].at, 100.0, 100.0) and not crossing.has_marks()
}

test "a box that's on a run that can't be bent is a crossing, though it may stop just short" {
  way_back: List<Node> = [Node.corner(300.0, 200.0), Node.corner(100.0, 200.0)]
  expect crossings_by_run(after_a_cramped_run(way_back + [Node.box(100.0, 105.0)]))
    == [none, Part.node(6)]
  expect crossings_by_run(after_a_cramped_run(way_back + [Node.box(100.0, 106.0)])) == [none, none]
}

test "it's a crossing to double back along a cramped run, or to be crossed by an askew one" {
  expect crossings_by_run(after_a_cramped_run([Node.box(250.0, 102.0)]))[1] is not none
  askew = plan_of([
    Node.box(10.0, 50.0), Node.box(90.0, 50.0), Node.corner(130.0, 90.0), Node.box(20.0, 20.0),
  ])
  expect crossings_by_run(askew) == [Part.leg(0), none]
}

test "a bend that's too near a box takes no marks from the run on the box's other side" {
  plan = plan_of([
    Node.box(50.0, 10.0), Node.corner(50.0, 50.0), Node.box(53.0, 50.0), Node.box(150.0, 50.0),
  ])
  expect problems(plan) == [Problem.cramped(7 * inch)]
  expect lay_out(plan).map(laid => laid.has_marks()) == [false, true]
}

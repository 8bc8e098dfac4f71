// Changes to the route that keep its angles, so that a drag leaves bends that a crew can make. Each
// returns none if the route would be too long or too far away to keep.
import ./curve { setback }
import ./geometry { Line, Point }
import ./length { is_bend, to_inches, to_tenths }
import ./plan { Plan }
import ./rack { Lane }
import ./route { Node, Route }

// The angles that are marked on a bender, with the ones that crews like best for a sidestep first.
pub const sidestep_angles = [30.0, 45.0, 22.5, 10.0, 60.0, 90.0]

pub fn corner_at(at: Point) -> Node { Node { at, kind: :corner } }

// Makes a route without any corner that doesn't turn, or that's on top of its neighbor.
pub fn tidy(nodes: [Node]) -> Route? { Route.of(needed(nodes).map(index => nodes[index])) }

// The numbers of the nodes that `tidy` keeps.
pub fn needed(nodes: [Node]) -> List<Int> {
  var kept = List<Int>()
  for index, node in nodes {
    if node.kind == :corner and kept.last() is some(last) and is_on(nodes[last].at, node.at) {
      continue
    }

    while kept is [.., before, last] and is_needless(nodes[before].at, nodes[last], node.at) {
      kept.pop()
    }

    kept.push(index)
  }

  kept
}

pub fn is_on(one: Point, other: Point) -> Bool { one.distance_to(other) < 0.01 }

fn is_needless(before: Point, node: Node, after: Point) -> Bool {
  turn = before.direction_to(node.at).turn_to(node.at.direction_to(after))
  node.kind == :corner and (is_on(node.at, after) or not is_bend(to_tenths(turn)))
}

// Puts `added` in place of the nodes from `from` up to, but not including, `to`.
pub fn splice(route: Route, from: Int, to: Int, added: List<Node>) -> Route? {
  tidy(route.nodes[..from] + added + route.nodes[to..])
}

// Moves a leg sideways, to its right by `distance`. A corner at its end slides along its other leg.
// A box stays where it was placed, and a sidestep leads to it.
pub fn slide_leg(plan: Plan, leg: Int, distance: F64) -> Route? {
  start = slid_end(plan, leg, leg + 1, distance)
  end = slid_end(plan, leg + 1, leg, -distance)
  splice(plan.route, leg, leg + 2, start + end.reversed())
}

// Where the middle of that leg goes, unless its ends meet and leave nothing of it.
pub fn slid_middle(plan: Plan, leg: Int, distance: F64) -> Point? {
  start = try slid_end(plan, leg, leg + 1, distance).last()
  end = try slid_end(plan, leg + 1, leg, -distance).last()
  if is_on(start.at, end.at) { none } else { start.at.halfway_to(end.at) }
}

// What takes the place of one end of a sliding leg, in order from that end toward the other.
fn slid_end(plan: Plan, end: Int, other: Int, distance: F64) -> List<Node> {
  nodes = plan.route.nodes
  line = Line.through(nodes[end].at, nodes[other].at)
  if nodes[end].kind == :corner {
    return [corner_at(follow(line, nodes[2 * end - other].at, distance))]
  }

  (lanes, length) = (plan.rack.lanes(), line.along(nodes[other].at))
  far_end = if nodes[other].kind == :box {
    length / 2.0
  } else {
    length - setback(lanes, plan.route.exact_turn(other))
  }

  degrees =
    sidestep_angle(lanes, distance, far_end - box_reach(plan)) else fallback_angle(lanes, distance)
  first = box_reach(plan) + widest_setback(lanes, degrees)
  [
    nodes[end],
    corner_at(line.at(first)),
    corner_at(line.at(first + advance(distance, degrees), distance)),
  ]
}

// Where the corner at the start of `line` goes when the line moves `distance` to its right. Its leg
// from `anchor` keeps its angle, and is mirrored if the line passes the anchor.
fn follow(line: Line, anchor: Point, distance: F64) -> Point {
  (along, across) = (line.along(anchor), line.across(anchor))
  if across.abs() < 0.01 { return line.at(0.0, distance) }
  line.at(along - along * ((across - distance) / across).abs(), distance)
}

// Moves a box. The legs that meet it keep their directions.
pub fn move_box(plan: Plan, box: Int, to: Point) -> Route? {
  (is_first, is_last) = (box == 0, box == plan.route.nodes.size - 1)
  before: List<Node> = if is_first { [] } else { way_to_box(plan, box - 1, box, to) }
  after: List<Node> = if is_last { [] } else { way_to_box(plan, box + 1, box, to) }
  added = before + [Node { at: to, kind: :box }] + after.reversed()
  splice(plan.route, max(0, box - 1), if is_last { box + 1 } else { box + 2 }, added)
}

// What takes the place of a box's neighbor when the box moves, in order toward the box.
fn way_to_box(plan: Plan, neighbor: Int, box: Int, to: Point) -> List<Node> {
  nodes = plan.route.nodes
  line = Line.through(nodes[neighbor].at, nodes[box].at)
  (along, across) = (line.along(to), line.across(to))
  if nodes[neighbor].kind == :corner {
    return [corner_at(follow(line, nodes[2 * neighbor - box].at, across))]
  }

  degrees = sidestep_angle(plan.rack.lanes(), across, along - 2.0 * box_reach(plan))
    else return [nodes[neighbor], corner_at(line.at(along))]
  first = (along - advance(across, degrees)) / 2.0
  [nodes[neighbor], corner_at(line.at(first)), corner_at(line.at(along - first, across))]
}

// How far from a box's center a curve may start, with a hand's width to spare.
fn box_reach(plan: Plan) -> F64 { plan.box_size() / 2.0 + to_inches(plan.crew.margin) + 4.0 }

// How far forward a sidestep goes while it moves over by `distance`.
pub fn advance(distance: F64, degrees: F64) -> F64 { distance.abs() / degrees.to_radians().tan() }

pub fn widest_setback(lanes: [Lane], degrees: F64) -> F64 {
  max(setback(lanes, degrees), setback(lanes, -degrees))
}

// The best angle for a sidestep whose two bends don't overlap, and which takes at most `room`.
pub fn sidestep_angle(lanes: [Lane], distance: F64, room: F64) -> F64? {
  sidestep_angles.first_where(degrees => {
    slope = distance.abs() / degrees.to_radians().sin()
    slope >= setback(lanes, degrees) + setback(lanes, -degrees)
      and advance(distance, degrees) + 2.0 * widest_setback(lanes, degrees) <= room
  })
}

// When no sidestep fits, the drag still needs something to show, and the run will be flagged.
fn fallback_angle(lanes: [Lane], distance: F64) -> F64 {
  if distance.abs() < widest_setback(lanes, 90.0) { 30.0 } else { 90.0 }
}

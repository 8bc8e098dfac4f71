// What a drag does to a plan. It's always worked out from the plan as it was when the drag began,
// so dragging back puts everything back.
import ./geometry { Point }
import ./length { from_inches }
import ./plan { Ceiling, Obstacle, ObstacleKind, Part, Plan, longest_wall, thinnest_obstacle }
import ./route { Route }
import ./snapping
import ./steering { corner_at, is_on, move_box, needed, slid_middle, slide_leg, tidy }

// What the pointer has hold of.
pub type Grip =
  | whole(Part)
  | obstacle_corner(obstacle: Int, opposite: Point)
  | new_corner(leg: Int)
  | new_obstacle(ObstacleKind)

// A changed plan, and the part of it that was changed, if that's still there.
pub data Edit { plan: Plan, part: Part? = none }

// A change that's shown but isn't made yet. `shown` is what's drawn while it waits.
pub data Draft { shown: Edit, change: Edit }

pub fn drag(plan: Plan, grip: Grip, from: Point, pointer: Point, reach: F64) -> Edit? {
  to = plan.ceiling.nearest(pointer)
  match grip {
    :whole(:obstacle(index)) =>
      with_obstacle(plan, index, moved(plan.obstacles[index], pointer - from, plan.ceiling))
    :whole(:leg(leg)) => drag_leg(plan, leg, from, plan.ceiling.stop(from, pointer), reach)
    :whole(:node(node)) => drag_node(plan, node, plan.route.nodes[node].at + pointer - from, reach)
    :obstacle_corner(index, opposite) =>
      with_obstacle(plan, index, between(plan.obstacles[index], opposite, to))
    :new_obstacle(kind) => with_obstacle(
      plan,
      plan.obstacles.size,
      between(Obstacle.of(kind), plan.ceiling.nearest(from).rounded(), to),
    )
    :new_corner(leg) => {
      var nodes = copy plan.route.nodes
      nodes.insert(leg + 1, corner_at(nodes[leg].at.halfway_to(nodes[leg + 1].at)))
      drag_node(Plan { ..plan, route: try Route.of(nodes) }, leg + 1, to, reach)
    }
  }
}

// An arrow key moves a part just as a drag does. A node isn't rounded to the inch, since that would
// tilt a leg that ends between two inches.
pub fn nudge(plan: Plan, part: Part, by: Point) -> Edit? {
  from = plan.middle_of(part)
  if part is :node(node) {
    return move_node(plan, node, plan.ceiling.stop(from, from + by))
  }

  drag(plan, :whole(part), from, from + by, 0.0)
}

fn drag_node(plan: Plan, node: Int, point: Point, reach: F64) -> Edit? {
  inside = plan.ceiling.nearest(point)
  to = match plan.route.nodes[node].kind {
    :box => snapping.box_place(plan.route, node, inside, reach)
    :corner => snapping.corner_place(plan.route, node, inside, reach)
  }

  move_node(plan, node, to)
}

pub fn move_node(plan: Plan, node: Int, to: Point) -> Edit? {
  if plan.route.nodes[node].kind == :box {
    return with_box(plan, try move_box(plan, node, to), node)
  }

  // A corner that's put on the next node is the one that goes, whichever of the two is kept.
  nodes = (try put_corner(plan, node, to)).plan.route.nodes
  found = if is_on(to, nodes[node + 1].at) { none } else { needed(nodes).find(node) }
  Edit { plan: Plan { ..plan, route: try tidy(nodes) }, part: found.map(it => Part.node(it)) }
}

// Moves a corner without tidying the route, so that every node keeps its number.
pub fn put_corner(plan: Plan, node: Int, to: Point) -> Edit? {
  var nodes = copy plan.route.nodes
  nodes[node].at = to
  Edit { plan: Plan { ..plan, route: try Route.of(nodes) }, part: Part.node(node) }
}

// `route` has a box that was moved or added at this node of the plan's. Corners may have come and
// gone before it, and other nodes may be in the same place, so it's found by counting boxes.
pub fn with_box(plan: Plan, route: Route, node: Int) -> Edit {
  boxes = List.filled_by(route.nodes.size, i => i).filter(i => route.nodes[i].kind == :box)
  number = plan.route.nodes[..node].count(it => it.kind == :box)
  Edit { plan: Plan { ..plan, route }, part: Part.node(boxes[number]) }
}

fn drag_leg(plan: Plan, leg: Int, from: Point, to: Point, reach: F64) -> Edit? {
  line = plan.route.leg(leg)
  distance = snapping.leg_distance(plan.route, leg, line.across(to) - line.across(from), reach)
  route = try slide_leg(plan, leg, distance)
  middle = slid_middle(plan, leg, distance) else return Edit { plan: Plan { ..plan, route } }
  legs = List.filled_by(route.leg_count(), i => i)
  parallel = legs.filter(i => route.leg(i).direction.dot(line.direction).abs() > 0.999)
  slid = parallel.min_by(i => route.nearest_on(i, middle).distance_to(middle))
  Edit { plan: Plan { ..plan, route }, part: slid.map(index => Part.leg(index)) }
}

// An index that's past the last obstacle adds one.
pub fn with_obstacle(plan: Plan, index: Int, obstacle: Obstacle) -> Edit {
  var changed = copy plan
  if index < plan.obstacles.size {
    changed.obstacles[index] = obstacle
  } else {
    changed.obstacles.push(obstacle)
  }

  Edit { plan: changed, part: Part.obstacle(index) }
}

// Moves by whole inches, and stops at the walls, or where it is if it's past one already.
pub fn moved(obstacle: Obstacle, by: Point, ceiling: Ceiling) -> Obstacle {
  x = (obstacle.x + from_inches(by.x.round())).clamp(
    0,
    max(obstacle.x, ceiling.width - obstacle.width),
  )
  y = (obstacle.y + from_inches(by.y.round())).clamp(
    0,
    max(obstacle.y, ceiling.depth - obstacle.depth),
  )
  Obstacle { ..obstacle, x, y }
}

// A stroke with no width to it, such as a line along a beam, gets the usual thickness.
fn between(obstacle: Obstacle, fixed: Point, pointer: Point) -> Obstacle {
  (x, width) = stretch(fixed.x, pointer.x.round(), obstacle.kind)
  (y, depth) = stretch(fixed.y, pointer.y.round(), obstacle.kind)
  Obstacle { ..obstacle, x, y, width, depth }
}

fn stretch(one: F64, other: F64, kind: ObstacleKind) -> (Int, Int) {
  (start, size) = (from_inches(min(one, other)), from_inches((one - other).abs()))
  (
    start.clamp(0, longest_wall),
    if size < thinnest_obstacle { kind.thickness } else { min(size, longest_wall) },
  )
}

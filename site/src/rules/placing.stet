// Adding things to a plan with one click, and taking them away.
import ./dragging { Edit, moved, with_box, with_obstacle }
import ./geometry { Point }
import ./plan { Obstacle, ObstacleKind, Part, Plan }
import ./route { Node, Route }
import ./steering { corner_at, splice, tidy }

pub fn add_obstacle(plan: Plan, kind: ObstacleKind, middle: Point) -> Edit {
  obstacle = Obstacle.of(kind)
  with_obstacle(
    plan,
    plan.obstacles.size,
    moved(obstacle, middle - obstacle.extent() / 2.0, plan.ceiling),
  )
}

// A box that's put within `reach` of the route becomes part of it. Anywhere else, the route is
// carried on to it.
pub fn add_box(plan: Plan, point: Point, reach: F64) -> Edit? {
  route = plan.route
  for node in 0..route.nodes.size {
    if plan.is_on_box(node, point, reach) { return Edit { plan, part: Part.node(node) } }
  }

  if route.nodes.find_where(it => it.at.distance_to(point) <= reach) is some(node) {
    return box_for_corner(plan, node)
  }

  legs = List.filled_by(route.leg_count(), i => i)
  if legs.first_where(i => route.nearest_on(i, point).distance_to(point) <= reach) is some(leg) {
    return box_on_leg(plan, leg, route.leg(leg).along(point).round())
  }

  added = way_on(plan, plan.ceiling.nearest(point).rounded(), reach)
  with_box(plan, try tidy(route.nodes + added), route.nodes.size)
}

pub fn box_for_corner(plan: Plan, node: Int) -> Edit? {
  at = plan.route.nodes[node].at
  with_box(plan, try splice(plan.route, node, node + 1, [Node { at, kind: :box }]), node)
}

pub fn box_on_leg(plan: Plan, leg: Int, along: F64) -> Edit? {
  at = plan.route.leg(leg).at(along)
  with_box(plan, try splice(plan.route, leg + 1, leg + 1, [Node { at, kind: :box }]), leg + 1)
}

// The nodes that lead on from the last box to a new one, with at most one square corner.
fn way_on(plan: Plan, to: Point, reach: F64) -> List<Node> {
  if plan.route.nodes.is_empty() { return [Node { at: to, kind: :box }] }
  line = plan.box_axis(plan.route.nodes.size - 1)
  (along, across) = (zero_if_near(line.along(to), reach), zero_if_near(line.across(to), reach))
  end = Node { at: line.at(along, across), kind: :box }

  // The way straight back is taken by the pipes that arrive.
  [corner_at(if along > 0.0 { line.at(along) } else { line.at(0.0, across) }), end]
}

fn zero_if_near(distance: F64, reach: F64) -> F64 {
  if distance.abs() <= reach { 0.0 } else { distance }
}

// Returns none for a leg, which can't go by itself.
pub fn remove(plan: Plan, part: Part) -> Edit? {
  var changed = copy plan
  match part {
    :leg(_) => return none
    :obstacle(index) => _ = changed.obstacles.remove(index)
    :node(node) => changed.route = try without_node(plan.route, node)
  }

  Edit { plan: changed }
}

// A box at either end takes its run with it. One in the middle leaves a bend, if the route turned
// there.
fn without_node(route: Route, node: Int) -> Route? {
  if route.nodes[node].kind == :corner { return splice(route, node, node + 1, []) }
  runs = route.runs()
  first = runs.first() else return Route {}
  if node == 0 { return splice(route, 0, first.to, []) }
  if node == route.nodes.size - 1 {
    return splice(route, runs[runs.size - 1].from + 1, node + 1, [])
  }

  splice(route, node, node + 1, [corner_at(route.nodes[node].at)])
}

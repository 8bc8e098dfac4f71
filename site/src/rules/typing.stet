// What a typed place does to a box or a bend.
import ./dragging { Draft, Edit, move_node, put_corner }
import ./geometry { Point }
import ./plan { Plan }

pub type Move = made(Edit) | held(Draft)

// A place is typed as two numbers, and the first alone may put a bend where it, or the one next to
// it, isn't needed. The bend is then held there, with the route's other nodes as they were, so that
// the second number can still go to it. Returns none if the route has no room for the move.
pub fn place_node(plan: Plan, node: Int, to: Point) -> Move? {
  change = try move_node(plan, node, to)
  removes_any = change.plan.route.nodes.size < plan.route.nodes.size
  if plan.is_box(:node(node)) or not removes_any { return Move.made(change) }
  Move.held(Draft { shown: try put_corner(plan, node, to), change })
}

import ../testing/jobs { drawn_job }
import ../testing/plans { elbow, obstacle, plan_of, sketch, straight }
import ./dragging { Grip, drag }
import ./layout { lay_out }
import ./samples { Sample }

fn boxed(plan: Plan, x: F64, y: F64) -> Plan {
  (add_box(plan, Point { x, y }, 5.0) else panic("there's room for a box")).plan
}

fn without(plan: Plan, node: Int) -> Text { sketch(remove(plan, :node(node))?.plan.route) }

test "a box goes into the route if it's put on a leg or a corner" {
  expect sketch(boxed(elbow(), 60.2, 23.0).route) == "[20 20] [60 20] (120 20) [120 100]"
  expect sketch(boxed(elbow(), 118.0, 22.0).route) == "[20 20] [120 20] [120 100]"
  expect boxed(elbow(), 21.0, 21.0) == elbow()
}

test "a click on the corner of the last box doesn't hide another under it" {
  expect sketch(boxed(straight(), 223.8, 103.8).route) == "[20 100] [220 100]"
}

test "a click anywhere on any box only selects it" (seed: Int, along: i8, across: i8) {
  plan = drawn_job(seed)
  step = plan.box_size() / 258.0
  for node in 0..plan.route.nodes.size {
    if plan.route.nodes[node].kind == :corner { continue }
    point = plan.box_axis(node).at(F64(along) * step, F64(across) * step)
    expect add_box(plan, point, plan.box_size() / 2.0)?.plan == plan
  }
}

test "the route is carried on to a box that's put away from it" {
  expect sketch(boxed(plan_of([]), 30.0, 30.0).route) == "[30 30]"
  expect sketch(boxed(straight(), 300.0, 103.0).route) == "[20 100] [220 100] [300 100]"
  expect sketch(boxed(straight(), 300.0, 50.0).route) == "[20 100] [220 100] (300 100) [300 50]"
  expect sketch(boxed(straight(), 100.0, 50.0).route) == "[20 100] [220 100] (220 50) [100 50]"
}

test "an end box takes its run with it, and a middle one leaves the route whole" {
  three = boxed(straight(), 100.0, 50.0)
  expect without(three, 0) == "[220 100] (220 50) [100 50]"
  expect without(three, 3) == "[20 100] [220 100]"
  expect without(three, 1) == "[20 100] (220 100) (220 50) [100 50]"
  expect without(boxed(straight(), 100.0, 100.0), 1) == "[20 100] [220 100]"
  expect without(plan_of([Node.box(9.0, 9.0)]), 0) == ""
}

test "an obstacle is centered on the click, but stays in the room" {
  expect add_obstacle(elbow(), :beam, Point { x: 50.0, y: 10.0 }).plan.obstacles
    == [obstacle(:beam, 45, 0, 10, 72)]
}

type Step = drag_node(u8) | drag_leg(u8) | pull_corner(u8) | add_box | add_duct | remove_node(u8)

fn take_step(plan: Plan, step: Step, to: Point) -> Edit? {
  (nodes, legs) = (max(1, plan.route.nodes.size), max(1, plan.route.leg_count()))
  match step {
    :add_box => add_box(plan, to, 5.0)
    :add_duct => add_obstacle(plan, :duct, to)
    :drag_node(n) => drag_if_there(plan, :node(n % nodes), :whole(:node(n % nodes)), to)
    :drag_leg(n) => drag_if_there(plan, :leg(n % legs), :whole(:leg(n % legs)), to)
    :pull_corner(n) => drag_if_there(plan, :leg(n % legs), :new_corner(n % legs), to)
    :remove_node(n) => if plan.has(:node(n % nodes)) {
      remove(plan, :node(n % nodes))
    } else {
      none
    }
  }
}

fn drag_if_there(plan: Plan, part: Part, grip: Grip, to: Point) -> Edit? {
  if plan.has(part) { drag(plan, grip, plan.middle_of(part), to, 5.0) } else { none }
}

test "any series of changes leaves a plan that lays out, with no bend of 0°" (
  sample: Sample,
  steps: List<(Step, u8, u8)>,
) {
  var plan = sample.plan()
  for (step, x, y) in steps[..min(steps.size, 12)] {
    change = take_step(plan, step, Point { x: F64(x) * 1.5, y: F64(y) }) else continue
    if change.part is some(part) { expect change.plan.has(part) }
    plan = change.plan
  }

  expect lay_out(plan).all(laid => laid.track.curves.all(curve => curve.angle != 0))
}

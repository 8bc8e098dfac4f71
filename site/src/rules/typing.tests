import ../testing/plans { elbow, sketch, through }

fn placed(plan: Plan, node: Int, x: F64, y: F64) -> Text {
  match place_node(plan, node, Point { x, y }) else panic("it's in range") {
    :made(change) => sketch(change.plan.route)
    :held(draft) => "{sketch(draft.shown.plan.route)}, then {sketch(draft.change.plan.route)}"
  }
}

test "a bend that's still needed where it's typed is moved at once" {
  expect placed(elbow(), 1, 60.0, 20.0) == "[20 20] (60 20) [120 100]"
}

test "a bend is held if it's typed onto a box, or in line with its neighbors" {
  expect placed(elbow(), 1, 20.0, 20.0) == "[20 20] (20 20) [120 100], then [20 20] [120 100]"
  expect placed(elbow(), 1, 70.0, 60.0) == "[20 20] (70 60) [120 100], then [20 20] [120 100]"
}

test "a box is never held, though its move removes bends" {
  sidestep = through([(20, 20), (60, 20), (80, 40), (160, 40)])
  expect placed(sidestep, 3, 160.0, 20.0) == "[20 20] [160 20]"
}

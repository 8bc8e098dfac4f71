// The sentences that describe a plan, which the screen and the sheets share.
import ../rules/flags { Flag }
import ../rules/layout { RunLayout }
import ../rules/length { angle_text, feet_text, inches_text }
import ../rules/plan { Part, Plan, longest_wall }

// Corners and legs are numbered along the whole route.
pub fn name_of(part: Part, plan: Plan) -> Text {
  nodes = plan.route.nodes
  match part {
    :node(node) if nodes[node].kind == :box => "Box {plan.route.box_name(node)}"
    :node(node) => "Bend {nodes[..node].count(it => it.kind == :corner) + 1}"
    :leg(leg) => "Leg {leg + 1}"
    :obstacle(index) => plan.obstacle_name(index)
  }
}

// As in "Beam 1, Beam 2 and Duct 1".
pub fn names_of(obstacles: [Int], plan: Plan) -> Text {
  var names = obstacles.map(index => plan.obstacle_name(index))
  last = names.pop() else ""
  if names.is_empty() { last } else { "{names.join(", ")} and {last}" }
}

pub fn over_limit(laid: RunLayout, plan: Plan) -> Text {
  limit = plan.crew.limit_in_tenths()
  "The bends add up to {angle_text(laid.total_bend)}, which is {angle_text(laid.total_bend - limit)} over the limit."
}

pub fn describe(flag: Flag, plan: Plan) -> Text {
  part = name_of(flag.part, plan)
  match flag.problem {
    // A bend of nearly 180° would need a leg that's longer than any room.
    :cramped(short_by) if short_by > longest_wall => "{part} doubles back too sharply to bend."
    :cramped(short_by) => "{part} is {inches_text(short_by)} too short for what's at its ends."
    :askew(turn) =>
      "The route turns {angle_text(turn)} in {part}. It has to leave square to a wall."
    :crowded_saddle(under, short_by, steeper) => {
      other_way = steeper.map(angle => ", or go under at {angle_text(angle.tenths)}") else ""
      "The saddle under {names_of(under, plan)} needs {inches_text(short_by)} more room beside {part}. Move them apart{other_way}."
    }
    :shallow_saddle(under, :flatten(angle)) => "The saddle under {names_of(under, plan)} is too shallow for the bender's curves. Go under at {angle_text(angle.tenths)} or less."
    :shallow_saddle(under, :deepen(hang)) => "The saddle under {names_of(under, plan)} is too shallow for the bender's curves. Enter a hang of {inches_text(hang)} or more."
    :too_close(pipe, least_gap) => {
      other_way = least_gap.map(gap => ", or widen the gap to {inches_text(gap)} or more") else ""
      "Pipes {pipe + 1} and {pipe + 2} would be too close in {part}. Make the bends concentric{other_way}."
    }
    :crosses_itself => "{part} runs into another part of the route."
    :hits(obstacle) if plan.obstacles[obstacle].hang_to_clear() is not none => "{part} runs into {plan.obstacle_name(obstacle)}. Only a straight can go under it, so move them apart."
    :hits(obstacle) => "{part} runs into {plan.obstacle_name(obstacle)}."
    :leaves_the_room => "{part} goes through a wall."
    :uncuttable(pipe) =>
      "Pipe {pipe + 1} has no place for a coupling within {feet_text(plan.crew.stock)} of stock."
    :short_piece(pipe) => "Pipe {pipe + 1} needs a piece under {inches_text(plan.crew.margin)} on {part}, which is too short for its fittings."
  }
}

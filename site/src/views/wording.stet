// The sentences that describe a plan, which the screen and the sheets share.
import ../rules/flags { Flag }
import ../rules/layout { RunLayout }
import ../rules/length { angle_text, feet_text, inches_text }
import ../rules/plan { Part, Plan, longest_wall }

// Corners and legs are numbered along the whole route.
pub fn name_of(part: Part, plan: Plan) -> Text {
  nodes = plan.route.nodes
  match part {
    :node(node) if nodes[node].kind == :box => "Box {plan.route.box_name(node)}"
    :node(node) => "Bend {nodes[..node].count(it => it.kind == :corner) + 1}"
    :leg(leg) => "Leg {leg + 1}"
    :obstacle(index) => plan.obstacle_name(index)
  }
}

pub fn over_limit(laid: RunLayout, plan: Plan) -> Text {
  limit = plan.crew.bend_limit * 10
  "The bends add up to {angle_text(laid.total_bend)}, which is {angle_text(laid.total_bend - limit)} over the limit."
}

pub fn describe(flag: Flag, plan: Plan) -> Text {
  part = name_of(flag.part, plan)
  match flag.problem {
    // A bend of nearly 180° would need a leg that's longer than any room.
    :cramped(short_by) if short_by > longest_wall => "{part} doubles back too sharply to bend."
    :cramped(short_by) => "{part} is {inches_text(short_by)} too short for what's at its ends."
    :askew(turn) =>
      "The route turns {angle_text(turn)} in {part}. It has to leave square to a wall."
    :crosses_itself => "{part} runs into another part of the route."
    :hits(obstacle) => "{part} runs into {plan.obstacle_name(obstacle)}."
    :leaves_the_room => "{part} goes through a wall."
    :uncuttable(pipe) =>
      "Pipe {pipe + 1} has no place for a coupling within {feet_text(plan.crew.stock)} of stock."
    :short_piece(pipe) => "Pipe {pipe + 1} needs a piece under {inches_text(plan.crew.margin)} on {part}, which is too short for its fittings."
  }
}

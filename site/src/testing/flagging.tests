// Questions about the flags that a plan gets.
import ../rules/flags { Problem }
import ../rules/layout { RunLayout, lay_out }
import ../rules/plan { Part, Plan }

pub fn problems(plan: Plan) -> List<Problem> {
  lay_out(plan).flat_map(laid => laid.flags.map(flag => flag.problem))
}

pub fn flagged(plan: Plan) -> List<(Problem, Part)> {
  lay_out(plan).flat_map(laid => laid.flags.map(flag => (flag.problem, flag.part)))
}

pub fn has(laid: RunLayout, problem: Problem) -> Bool {
  laid.flags.any(flag => flag.problem == problem)
}

pub fn is_too_close(laid: RunLayout) -> Bool {
  laid.flags.any(flag => flag.problem is :too_close(..))
}

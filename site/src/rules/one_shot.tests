// Holds one-shot bends up against the plain model of where each pipe is, and against the same job
// with concentric bends.
import ../testing/flagging { flagged }
import ../testing/jobs { job_going_under }
import ../testing/plans { in_one_shot }
import ./flags { Flag }
import ./layout { RunLayout, lay_out }
import ./rack { Gap, Rack }

fn misfits(laid: RunLayout) -> List<Flag> {
  laid.flags.filter(
    flag => flag.problem is :cramped(_) | :askew(_) | :crowded_saddle(..) | :shallow_saddle(..)
  )
}

// A wider gap takes more room than the job was drawn with.
test "the same legs are too short, and the saddles and degrees are the same" (seed: Int, gap: Gap) {
  var plan = job_going_under(seed, false)
  plan.rack.gap = gap
  (concentric, one_shot) = (lay_out(plan), lay_out(in_one_shot(plan)))
  for i, laid in one_shot {
    expect laid.track.straights == concentric[i].track.straights
    expect misfits(laid) == misfits(concentric[i]) and laid.total_bend == concentric[i].total_bend
  }
}

test "a lone pipe is the same either way" (seed: Int) {
  var plan = job_going_under(seed, true)
  plan.rack = Rack { ..plan.rack, pipes: plan.rack.pipes[..1] }
  expect lay_out(in_one_shot(plan)).map(laid => laid.pipes) == lay_out(plan).map(laid => laid.pipes)
  expect flagged(in_one_shot(plan)) == flagged(plan)
}

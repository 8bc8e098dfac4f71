// Holds one-shot bends up against the plain model of where each pipe is, and against the same job
// with concentric bends.
import ../testing/flagging { flagged }
import ../testing/jobs { drawn_job, job_going_under }
import ../testing/model { nudge_of, one_shot_line, steps_in_a_curve }
import ../testing/plans { in_one_shot, one_shot_through }
import ./flags { Flag }
import ./layout { RunLayout, lay_out }
import ./length { inch }
import ./plan { Plan }
import ./rack { Gap, Rack }

fn check_places(plan: Plan) {
  for laid in lay_out(plan) {
    for i, cut in laid.pipes {
      places = one_shot_line(plan, laid.run, i)
      var expected: List<(Int, Int)> = [(0, 0), (cut.pipe.length, places.size - 1)]
      for k, span in cut.pipe.drawn {
        (start, from, to) = (1 + k * (steps_in_a_curve + 1), span.from, span.to)
        expected.extend([
          (from, start),
          ((from + to) / 2, start + steps_in_a_curve / 2),
          (to - 1, start + steps_in_a_curve),
        ])
      }

      for (distance, k) in expected {
        found = cut.pipe.point_at(laid.track, distance)
        expect places[k].across(found).abs() <= 0.005 and places[k].along(found).abs() <= 0.125
      }
    }
  }
}

test "each pipe is found on its own curve, at both boxes and in every bend" (seed: Int) {
  check_places(in_one_shot(drawn_job(seed)))
}

// The corner is 169.956°, and the outer pipe's lines meet 54' beyond it.
test "so is one whose curve is nudged" {
  var plan = one_shot_through([(0, 0), (1000, 0), (12, 175)], sizes: [:half; 10])
  (plan.rack.gap, plan.crew.stock) = (12 * inch, 240 * inch)
  expect lay_out(plan)[0].has_marks() and nudge_of(plan.rack, 0, plan.route.exact_turn(1)) > 0.5
  check_places(plan)
}

fn misfits(laid: RunLayout) -> List<Flag> {
  laid.flags.filter(
    flag => flag.problem is :cramped(_) | :askew(_) | :crowded_saddle(..) | :shallow_saddle(..)
  )
}

// A wider gap takes more room than the job was drawn with.
test "the same legs are too short, and the saddles and degrees are the same" (seed: Int, gap: Gap) {
  var plan = job_going_under(seed, false)
  plan.rack.gap = gap
  (concentric, one_shot) = (lay_out(plan), lay_out(in_one_shot(plan)))
  for i, laid in one_shot {
    expect laid.track.straights == concentric[i].track.straights
    expect misfits(laid) == misfits(concentric[i]) and laid.total_bend == concentric[i].total_bend
  }
}

test "a lone pipe is the same either way" (seed: Int) {
  var plan = job_going_under(seed, true)
  plan.rack = Rack { ..plan.rack, pipes: plan.rack.pipes[..1] }
  expect lay_out(in_one_shot(plan)).map(laid => laid.pipes) == lay_out(plan).map(laid => laid.pipes)
  expect flagged(in_one_shot(plan)) == flagged(plan)
}

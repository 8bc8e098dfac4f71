// The generated tests measure the space between pipes by the plain model of where they are.
import ../testing/flagging { flagged, is_too_close }
import ../testing/jobs { drawn_job, hairpin }
import ../testing/model { diameter, one_shot_line }
import ../testing/plans { elbow, in_one_shot, one_shot_through, plan_of, under }
import ./layout { lay_out }
import ./length { inch }
import ./rack { TradeSize }
import ./route { Node, Run }

// With this many steps, the nearest is found to within 0.001".
const fine_steps = 720

// The least space between any two pipes as they're drawn in a corner, which is negative if they
// overlap or have traded places.
fn least_space(plan: Plan, corner: Int) -> F64 {
  pipes = plan.rack.pipes
  around = Run { from: corner - 1, to: corner + 1 }
  lines = List.filled_by(pipes.size, i => one_shot_line(plan, around, i, steps: fine_steps))
  var least = F64.infinity()
  for right in 0..pipes.size {
    for left in 0..right {
      halves = (diameter(pipes[left].size) + diameter(pipes[right].size)) / 2.0
      for k in 1..=1 + fine_steps {
        least = min(least, lines[left][k].across(lines[right][k].origin) - halves)
      }
    }
  }

  least
}

fn check_flags(plan: Plan) {
  for laid in lay_out(plan) {
    for corner in laid.run.from + 1..laid.run.to {
      space = least_space(plan, corner)
      is_flagged =
        laid.flags.any(flag => flag.problem is :too_close(..) and flag.part == :node(corner))
      expect if is_flagged { space < 0.251 and laid.pipes.is_empty() } else { space > 0.2499 }
    }
  }
}

test "a bend is flagged just when two pipes would be under 1/4\" apart, and then has no marks" (
  seed: Int,
) {
  check_flags(in_one_shot(drawn_job(seed)))
}

test "some of the generated one-shot runs are too close, and most aren't" {
  runs = List.filled_by(200, seed => lay_out(in_one_shot(drawn_job(seed)))).flat_map(job => job)
  expect runs.size / 20 <= runs.count(is_too_close) <= runs.size / 2
}

fn check_advice(plan: Plan) {
  for laid in lay_out(plan) {
    for flag in laid.flags {
      (:too_close(_, advice), :node(corner)) = (flag.problem, flag.part) else continue
      var wider = copy plan
      wider.rack.gap = advice else (12 * inch)
      if advice is none {
        expect least_space(wider, corner) < 0.251
        continue
      }

      expect least_space(wider, corner) > 0.2499
      wider.rack.gap -= 1
      expect least_space(wider, corner) < 0.251
    }
  }
}

test "the gap that a flag advises is the least that leaves 1/4\"" (seed: Int) {
  check_advice(in_one_shot(drawn_job(seed)))
}

// The outer two are nudged by different amounts, which moves them together or apart.
test "a wide group is flagged and advised rightly in a sharp bend whose angle is rounded" {
  rack = Rack.of([each(TradeSize.two, :three)] + List.filled(9, TradeSize.half))
  degrees = each(90.0, 150.0, 170.0, 176.0) + each(-0.049, 0.049)
  for gap in 4..=128 by 4 {
    plan = hairpin(Rack { ..rack, gap: Gap(gap) }, degrees)
    check_flags(plan)
    check_advice(plan)
  }
}

// The radii are 13" and 4", and a gap of 2.197" leaves 1/4".
test "a large pipe runs into a small one that's inside it, and not one that's outside" {
  var plan = in_one_shot(elbow(sizes: [:one, :three, :half]))
  expect flagged(plan) == [(:too_close(1, 2 * inch + 4), :node(1))]
  expect not lay_out(plan)[0].has_marks()
  plan.rack.gap += 4
  expect flagged(plan).is_empty()
  expect flagged(in_one_shot(elbow(sizes: [:half, :three]))).is_empty()
  expect flagged(one_shot_through([(20, 100), (120, 100), (120, 20)], sizes: [:half, :three]))
    == [(:too_close(0, 2 * inch + 4), :node(1))]
}

// The radii are 16 3/16" and 10 1/2", so a gap of 1 3/8" leaves 2 3/4" less 2 1/2" at 120°.
test "exactly 1/4\" between two pipes in a bend is enough" {
  var rack = Rack.of([:three, :two_and_a_half])
  (rack.gap, rack.shoes[:three]) = (22, 16 * inch + 3)
  expect lay_out(hairpin(rack, 120.0))[0].has_marks()
  expect not lay_out(hairpin(rack, 120.01))[0].has_marks()
}

test "a corner that rounds to 0° doesn't bring one-shot pipes too close" {
  nodes: List<Node> = [Node.box(20.0, 20.0), Node.corner(120.0, 20.0), Node.box(220.0, 20.08)]
  var plan = plan_of(nodes, sizes: [:three, :half])
  (plan.crew.bends, plan.rack.gap, plan.rack.shoes[:three]) = (:one_shot, inch / 4, 60 * inch)
  expect lay_out(plan)[0].has_marks()
}

import ../testing/flagging { flagged, problems }
import ../testing/plans { across, beam_at, plan_of, round_a_corner }
import ./layout { lay_out }
import ./length { inch }
import ./plan { Obstacle }
import ./route { Node }

test "bends that overlap leave a run with no pipes, and it's still flagged for too much bend" {
  var plan = plan_of([
    Node.box(10.0, 10.0),
    Node.corner(50.0, 10.0),
    Node.corner(50.0, 17.0),
    Node.box(90.0, 17.0),
  ])
  plan.crew.bend_limit = 90
  expect problems(plan) == [Problem.cramped(inch)]
  expect lay_out(plan)[0].pipes.is_empty() and lay_out(plan)[0].is_over_limit
}

test "pipes have to leave a box square to its wall" {
  plan = plan_of([Node.box(10.0, 10.0), Node.box(50.0, 10.0), Node.box(90.0, 50.0)])
  expect problems(plan) == [Problem.askew(450)]
  expect lay_out(plan).map(laid => laid.has_marks()) == [true, false]
}

test "nodes on top of each other are flagged, and don't panic" {
  plan = plan_of([Node.box(50.0, 50.0), Node.corner(50.0, 50.0), Node.box(50.0, 50.0)])
  expect problems(plan).any(problem => problem is :cramped(_))
}

// A ramp takes 16.268" at 30°, 11.728" at 45° and 9.815" at 60°. Box B's margin starts at 138".
test "a saddle needs the margin at the last box, and its flag has an angle that would fit" {
  (x, short_by, steeper) = each(
    (111, 5, some(SaddleAngle.forty_five)),
    (117, 101, some(SaddleAngle.sixty)),
    (118, 117, none),
  )
  expect flagged(across(144, [beam_at(110)])).is_empty()
  expect flagged(across(144, [beam_at(x)])) == [(:crowded_saddle([0], short_by, steeper), :node(1))]
}

// There are 11" for the way down, and 15" for the way up.
test "a saddle that's crowded at both ends is offered one angle, which fits both" {
  expect flagged(across(74, [beam_at(42)]))
    == [(:crowded_saddle([0], 85, :sixty), :node(0)), (:crowded_saddle([0], 21, :sixty), :node(1))]
  expect flagged(across(74, [beam_at(42, angle: :sixty)])).is_empty()
}

// The curve ends 28 1/2" from the top wall.
test "a saddle may start right after a curve, and not in it" {
  var job = round_a_corner(24.0)
  job.obstacles[0].y = 45 * inch + 13
  expect flagged(job).is_empty()
  job.obstacles[0].y = 45 * inch + 12
  expect flagged(job) == [(:crowded_saddle([0], 1, :forty_five), :node(1))]
  expect not lay_out(job)[0].has_marks() and lay_out(job)[0].total_bend == 2100
}

// At 60°, the two curves just meet when the drop is the bender's radius.
test "a drop is deep enough when its curves meet" {
  beam = Obstacle { ..beam_at(80, angle: :sixty), hang: 8 * inch + 8 }
  expect flagged(across(144, [beam], sizes: [:half, :two])).is_empty()
  expect flagged(across(144, [Obstacle { ..beam, hang: 8 * inch + 7 }], sizes: [:half, :two]))
    == [(:shallow_saddle([0], :flatten(:forty_five)), :leg(0))]
}

// Two 10° curves on a 5' radius drop 1.823".
test "if no angle suits a drop, the flag gives the least depth that would do" {
  var job = across(336, [Obstacle { ..beam_at(150, angle: :ten), hang: 13 }])
  job.rack.shoes[:three_quarters] = 60 * inch
  expect flagged(job) == [(:shallow_saddle([0], :deepen(14)), :leg(0))]
  job.obstacles[0].hang = 14
  expect flagged(job).is_empty()
}

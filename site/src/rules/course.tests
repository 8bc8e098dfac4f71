import ../testing/jobs { drawn_job }
import ../testing/model {
  center_line, nudge_of, offset_of, one_shot_line, radius_of, shoe_of, steps_in_a_curve,
}
import ../testing/plans { across, beam_at, elbow, in_one_shot, is_at, one_shot_through }
import ./geometry { Line }
import ./layout { lay_out }
import ./length { inch }
import ./plan { Plan }

test "shots have round angles where a few more of them will give that" {
  expect shot_count(900, 18.0) == 9
  expect shot_count(450, 0.0) == 1
  expect shot_count(373, 3.0) == 2
}

test "no shot is over 90°" { expect shot_count(1200, 0.0) == 2 }

// Between shots the pipe touches its arc. So a shot's own circle sits in the wedge between two
// tangents, and the middle of the shot is the part that's farthest from the arc's center.
test "a bend has enough shots to stay within an eighth of an inch of its arc" (seed: Int) {
  plan = drawn_job(seed)
  for laid in lay_out(plan) {
    for i, cut in laid.pipes {
      shoe = shoe_of(plan.rack, plan.rack.pipes[i].size)
      for bend in cut.pipe.bends {
        degrees = plan.route.exact_turn(laid.run.from + 1 + bend.turn)
        radius = radius_of(plan.rack, degrees) - offset_of(plan.rack, i) * (1.0).copysign(degrees)
        shot = (F64(bend.angle) / 10.0 / F64(bend.shots.size)).to_radians()
        expect (radius - shoe) / (shot / 2.0).cos() + shoe <= radius + 0.125 + 1e-9
      }
    }
  }
}

test "a distance along the pipe can be found on the plan" {
  laid = lay_out(elbow())[0]
  (track, pipe) = (laid.track, laid.pipes[0].pipe)
  expect is_at(pipe.course.point_at(track, 10 * inch), 34.0, 20.0)
  expect is_at(pipe.course.point_at(track, pipe.bends[0].span.to + 10 * inch), 120.0, 34.0)
  expect pipe.course.point_at(track, 95 * inch)
    .distance_to(Point { x: 116.0, y: 24.0 })
    .is_near(4.0, 1e-6)
}

// The coupling is 2" before the second bend, which is 3.206" up the slope from the corner at
// 147.794".
test "a distance along a saddle can be found on the plan, with how low it is" {
  laid = lay_out(across(336, [beam_at(150)]))[0]
  pipe = laid.pipes[0].pipe
  (distance, x, below) = each(
    (118 * inch + 11, 145.018, 6.397),
    (130 * inch, 155.96, 8.0),
    (pipe.course.sweeps[2].span.to - 1, 163.2, 7.43),
    (pipe.length, 332.0, 0.0),
  )
  place = pipe.course.place_at(laid.track, distance)
  expect place.at.distance_to(Point { x, y: 72.0 }) < 0.07 and place.below.is_near(below, 0.04)
}

test "each pipe is found in its own lane on the plan, at both boxes and in every bend" (
  seed: Int,
  is_slight: Bool,
) {
  plan = drawn_job(seed, has_slight_corners: is_slight)
  for laid in lay_out(plan) {
    places = center_line(plan, laid.run)
    for i, cut in laid.pipes {
      var expected: List<(Int, Line)> = [(0, places[0]), (cut.pipe.length, places[places.size - 1])]
      for k, sweep in cut.pipe.course.sweeps {
        span = sweep.span
        middle = 1 + k * (steps_in_a_curve + 1) + steps_in_a_curve / 2
        expected.push(((span.from + span.to) / 2, places[middle]))
      }

      for (distance, place) in expected {
        found = cut.pipe.course.point_at(laid.track, distance)
        expect place.across(found).is_near(offset_of(plan.rack, i), 0.005)
        expect place.along(found).abs() <= 0.125
      }
    }
  }
}

fn check_places(plan: Plan) {
  for laid in lay_out(plan) {
    for i, cut in laid.pipes {
      places = one_shot_line(plan, laid.run, i)
      var expected: List<(Int, Int)> = [(0, 0), (cut.pipe.length, places.size - 1)]
      for k, sweep in cut.pipe.course.sweeps {
        (start, from, to) = (1 + k * (steps_in_a_curve + 1), sweep.span.from, sweep.span.to)
        expected.extend([
          (from, start),
          ((from + to) / 2, start + steps_in_a_curve / 2),
          (to - 1, start + steps_in_a_curve),
        ])
      }

      for (distance, k) in expected {
        found = cut.pipe.course.point_at(laid.track, distance)
        expect places[k].across(found).abs() <= 0.005 and places[k].along(found).abs() <= 0.125
      }
    }
  }
}

test "each one-shot pipe is found on its own curve, at both boxes and in every bend" (seed: Int) {
  check_places(in_one_shot(drawn_job(seed)))
}

// The corner is 169.956°, and the outer pipe's lines meet 54' beyond it.
test "a one-shot pipe is found on its curve when that's nudged" {
  var plan = one_shot_through([(0, 0), (1000, 0), (12, 175)], sizes: [:half; 10])
  (plan.rack.gap, plan.crew.stock) = (12 * inch, 240 * inch)
  expect lay_out(plan)[0].has_marks() and nudge_of(plan.rack, 0, plan.route.exact_turn(1)) > 0.5
  check_places(plan)
}

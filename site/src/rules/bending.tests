import ../testing/jobs { drawn_job }
import ../testing/model { center_line, offset_of, radius_of, shoe_of, steps_in_a_curve }
import ../testing/plans { across, beam_at, elbow, is_at }
import ./geometry { Line, Point }
import ./layout { lay_out }
import ./length { inch }
import ./plan { Plan }
import ./route { Run }

fn pipes_of(plan: Plan) -> List<Pipe> {
  track = Track.of(plan, Run { from: 0, to: 2 })
  plan.rack.lanes().map(lane => Pipe.along(track, lane))
}

test "a pipe that turns on its bender's radius takes one shot" {
  pipe = pipes_of(elbow())[0]
  expect pipe.bends[0].shots == [Shot { at: 92 * inch, angle: 900 }]

  // A quarter circle with a radius of 4" is 6.283" long.
  expect pipe.length == (92 + 6 + 72) * inch + 5
}

// The outer pipe's radius is 6.706". Three shots of 30° stand 0.095" out, and two would stand
// 0.22". Each has 0.725" of straight before and after its 2.094" of curve, and the bend starts at
// 90.647".
test "the pipe outside it takes several, evenly spaced" {
  [outer, inner] = pipes_of(elbow(sizes: [:half, :half])) else panic("there are two")
  expect outer.bends[0].shots.map(shot => shot.angle) == [300, 300, 300]
  expect outer.bends[0].shots.map(shot => shot.at) == [91 * inch + 6, 94 * inch + 15, 98 * inch + 7]
  expect inner.bends[0].shots == [Shot { at: 90 * inch + 10, angle: 900 }]
}

test "shots have round angles where a few more of them will give that" {
  expect shot_count(900, 18.0) == 9
  expect shot_count(450, 0.0) == 1
  expect shot_count(373, 3.0) == 2 and share_out(373, 2) == [187, 186]
}

test "no shot is over 90°" { expect shot_count(1200, 0.0) == 2 }

test "a distance along the pipe can be found on the plan" {
  (track, pipe) = (Track.of(elbow(), Run { from: 0, to: 2 }), pipes_of(elbow())[0])
  expect is_at(pipe.point_at(track, 10 * inch), 34.0, 20.0)
  expect is_at(pipe.point_at(track, pipe.bends[0].span.to + 10 * inch), 120.0, 34.0)
  expect pipe.point_at(track, 95 * inch).distance_to(Point { x: 116.0, y: 24.0 }).is_near(4.0, 1e-6)
}

// The coupling is 2" before the second bend, which is 3.206" up the slope from the corner at
// 147.794".
test "so can one along a saddle, with how low it is" {
  laid = lay_out(across(336, [beam_at(150)]))[0]
  pipe = laid.pipes[0].pipe
  (distance, x, below) = each(
    (118 * inch + 11, 145.018, 6.397),
    (130 * inch, 155.96, 8.0),
    (pipe.drawn[2].to - 1, 163.2, 7.43),
    (pipe.length, 332.0, 0.0),
  )
  place = pipe.place_at(laid.track, distance)
  expect place.at.distance_to(Point { x, y: 72.0 }) < 0.07 and place.below.is_near(below, 0.04)
}

// Between shots the pipe touches its arc. So a shot's own circle sits in the wedge between two
// tangents, and the middle of the shot is the part that's farthest from the arc's center.
test "a bend has enough shots to stay within an eighth of an inch of its arc" (seed: Int) {
  plan = drawn_job(seed)
  for laid in lay_out(plan) {
    for i, cut in laid.pipes {
      shoe = shoe_of(plan.rack, plan.rack.pipes[i].size)
      for bend in cut.pipe.bends {
        degrees = plan.route.exact_turn(laid.run.from + 1 + bend.turn)
        radius = radius_of(plan.rack, degrees) - offset_of(plan.rack, i) * (1.0).copysign(degrees)
        shot = (F64(bend.angle) / 10.0 / F64(bend.shots.size)).to_radians()
        expect (radius - shoe) / (shot / 2.0).cos() + shoe <= radius + 0.125 + 1e-9
      }
    }
  }
}

test "each pipe is found in its own lane on the plan, at both boxes and in every bend" (
  seed: Int,
  is_slight: Bool,
) {
  plan = drawn_job(seed, has_slight_corners: is_slight)
  for laid in lay_out(plan) {
    places = center_line(plan, laid.run)
    for i, cut in laid.pipes {
      var expected: List<(Int, Line)> = [(0, places[0]), (cut.pipe.length, places[places.size - 1])]
      for k, span in cut.pipe.drawn {
        middle = 1 + k * (steps_in_a_curve + 1) + steps_in_a_curve / 2
        expected.push(((span.from + span.to) / 2, places[middle]))
      }

      for (distance, place) in expected {
        found = cut.pipe.point_at(laid.track, distance)
        expect place.across(found).is_near(offset_of(plan.rack, i), 0.005)
        expect place.along(found).abs() <= 0.125
      }
    }
  }
}

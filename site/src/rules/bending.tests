import ./length { inch }
import ./plan { Plan }
import ./plans { elbow, is_at }
import ./route { Run }

fn pipes_of(plan: Plan) -> List<Pipe> {
  track = Track.of(plan, Run { from: 0, to: 2 })
  plan.rack.lanes().map(lane => Pipe.along(track, lane))
}

test "a pipe that turns on its bender's radius takes one shot" {
  pipe = pipes_of(elbow())[0]
  expect pipe.bends[0].shots == [Shot { at: 92 * inch, angle: 900 }]

  // A quarter circle with a radius of 4" is 6.283" long.
  expect pipe.length == (92 + 6 + 72) * inch + 5
}

// The outer pipe's radius is 6.706". Three shots of 30° stand 0.095" out, and two would stand
// 0.22". Each has 0.725" of straight before and after its 2.094" of curve, and the bend starts at
// 90.647".
test "the pipe outside it takes several, evenly spaced" {
  [outer, inner] = pipes_of(elbow(sizes: [:half, :half])) else panic("there are two")
  expect outer.bends[0].shots.map(shot => shot.angle) == [300, 300, 300]
  expect outer.bends[0].shots.map(shot => shot.at) == [91 * inch + 6, 94 * inch + 15, 98 * inch + 7]
  expect inner.bends[0].shots == [Shot { at: 90 * inch + 10, angle: 900 }]
}

test "shots have round angles where a few more of them will give that" {
  expect shot_count(900, 18.0) == 9
  expect shot_count(450, 0.0) == 1
  expect shot_count(373, 3.0) == 2 and share_out(373, 2) == [187, 186]
}

test "no shot is over 90°" { expect shot_count(1200, 0.0) == 2 }

test "a distance along the pipe can be found on the plan" {
  (track, pipe) = (Track.of(elbow(), Run { from: 0, to: 2 }), pipes_of(elbow())[0])
  expect is_at(pipe.point_at(track, 10 * inch), 34.0, 20.0)
  expect is_at(pipe.point_at(track, pipe.bends[0].span.to + 10 * inch), 120.0, 34.0)
  expect pipe.point_at(track, 95 * inch).distance_to(Point { x: 116.0, y: 24.0 }).is_near(4.0, 1e-6)
}

import ../testing/plans { elbow }
import ./length { inch }
import ./plan { Plan }
import ./route { Run }

fn pipes_of(plan: Plan) -> List<Pipe> {
  track = Track.of(plan, Run { from: 0, to: 2 })
  plan.rack.lanes().map(lane => Pipe.along(track, lane, plan.crew.margin))
}

test "a pipe that turns on its bender's radius takes one shot" {
  pipe = pipes_of(elbow())[0]
  expect pipe.bends[0].shots == [Shot { at: 92 * inch, angle: 900 }]

  // A quarter circle with a radius of 4" is 6.283" long.
  expect pipe.length == (92 + 6 + 72) * inch + 5
}

// The outer pipe's radius is 6.706". Three shots of 30° stand 0.095" out, and two would stand
// 0.22". Each has 0.725" of straight before and after its 2.094" of curve, and the bend starts at
// 90.647".
test "the outer pipe of a concentric bend takes several shots, evenly spaced" {
  [outer, inner] = pipes_of(elbow(sizes: [:half, :half])) else panic("there are two")
  expect outer.bends[0].shots.map(shot => shot.angle) == [300, 300, 300]
  expect outer.bends[0].shots.map(shot => shot.at) == [91 * inch + 6, 94 * inch + 15, 98 * inch + 7]
  expect inner.bends[0].shots == [Shot { at: 90 * inch + 10, angle: 900 }]
}

test "an angle is shared among its shots in whole tenths" { expect share_out(373, 2) == [187, 186] }

import ./plans { elbow, is_at, plan_of }
import ./route { Node }

test "the straights stop at the boxes' walls and where the curve begins" {
  track = Track.of(elbow(), Run { from: 0, to: 2 })
  expect track.straights.map(straight => straight.length.round_to(6)) == [92.0, 72.0]
  expect is_at(track.straights[0].line.origin, 24.0, 20.0)
  expect is_at(track.curves[0].center(), 116.0, 24.0)
  expect is_at(track.curves[0].at(1.0, 0.0), 120.0, 24.0)
}

test "a curve to the left has its center on the left" {
  plan = plan_of([Node.box(20.0, 100.0), Node.corner(120.0, 100.0), Node.box(120.0, 20.0)])
  curve = Track.of(plan, Run { from: 0, to: 2 }).curves[0]
  expect curve.angle == -900 and is_at(curve.center(), 116.0, 96.0)
  expect is_at(curve.at(1.0, 1.0), 121.0, 96.0)
}

test "a leg by a box needs room for the box, the connector and the curve" {
  plan = plan_of([Node.box(20.0, 20.0), Node.corner(29.0, 20.0), Node.box(29.0, 30.0)])
  track = Track.of(plan, Run { from: 0, to: 2 })
  expect [0, 1].map(i => track.shortfall(i, plan).round_to(6)) == [1.0, 0.0]
}

test "a box grows with the group" {
  expect elbow().box_size() == 8.0
  expect elbow(sizes: [:two, :two, :two]).box_size() == 16.0
}

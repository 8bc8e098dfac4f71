import ../testing/jobs { drawn_job }
import ../testing/model { width_of }
import ../testing/plans { elbow, is_at, plan_of }
import ./length { inch }
import ./plan { Margin }
import ./route { Node }

test "the straights stop at the boxes' walls and where the curve begins" {
  track = Track.of(elbow(), Run { from: 0, to: 2 })
  expect track.straights.map(straight => straight.length.round_to(6)) == [92.0, 72.0]
  expect is_at(track.straights[0].line.origin, 24.0, 20.0)
  expect is_at(track.curves[0].center(), 116.0, 24.0)
  expect is_at(track.curves[0].at(1.0, 0.0), 120.0, 24.0)
}

test "a curve to the left has its center on the left" {
  plan = plan_of([Node.box(20.0, 100.0), Node.corner(120.0, 100.0), Node.box(120.0, 20.0)])
  curve = Track.of(plan, Run { from: 0, to: 2 }).curves[0]
  expect curve.angle == -900 and is_at(curve.center(), 116.0, 96.0)
  expect is_at(curve.at(1.0, 1.0), 121.0, 96.0)
}

test "a leg by a box needs room for the box, the connector and the curve" {
  plan = plan_of([Node.box(20.0, 20.0), Node.corner(29.0, 20.0), Node.box(29.0, 30.0)])
  track = Track.of(plan, Run { from: 0, to: 2 })
  expect [0, 1].map(i => track.shortfall(i, plan).round_to(6)) == [1.0, 0.0]
}

// The route goes east, south and east again. Each box and each end of a curve takes 4" from a leg.
fn shortfalls(first: F64, middle: F64, last: F64, margin: Margin = 2 * inch) -> List<F64> {
  var plan = plan_of([
    Node.box(0.0, 0.0),
    Node.corner(first, 0.0),
    Node.corner(first, middle),
    Node.box(first + last, middle),
  ])
  plan.crew.margin = margin
  track = Track.of(plan, Run { from: 0, to: 3 })
  List.filled_by(3, i => track.shortfall(i, plan).round_to(6))
}

test "the last box needs as much room as the first" {
  expect shortfalls(10.0, 8.0, 10.0) == [0.0, 0.0, 0.0]
  expect shortfalls(10.0, 8.0, 8.0) == [0.0, 0.0, 2.0]
}

test "both boxes get the crew's own margin, and two curves need none between them" {
  expect shortfalls(13.0, 8.0, 11.0, margin: 6 * inch) == [1.0, 0.0, 3.0]
  expect shortfalls(20.0, 7.5, 19.0, margin: 12 * inch) == [0.0, 0.5, 1.0]
  expect shortfalls(8.5, 8.0, 8.25, margin: inch / 2) == [0.0, 0.0, 0.25]
}

test "a box grows with the group" {
  expect elbow().box_size() == 8.0
  expect elbow(sizes: [:two, :two, :two]).box_size() == 16.0
}

test "a box is the smallest even size from 8\" that has 2\" to spare on each side" (seed: Int) {
  plan = drawn_job(seed)
  needed = max(8.0, width_of(plan.rack) + 4.0)
  expect needed - 1e-9 <= plan.box_size() < needed + 2.0 and plan.box_size() % 2.0 == 0.0
}

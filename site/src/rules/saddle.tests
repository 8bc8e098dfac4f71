import ../testing/plans { beam_at, is_at, obstacle, plan_of, under }
import ./plan { Obstacle }
import ./rack { TradeSize }

// The straight runs east from the left wall, 72" from the top one.
fn saddles_under(
  obstacles: List<Obstacle>,
  sizes: [TradeSize] = [:three_quarters],
) -> List<Saddle> {
  line = Line { origin: Point { x: 0.0, y: 72.0 }, direction: geometry.heading(0.0) }
  saddles_along(Plan { ..plan_of([], sizes: sizes), obstacles }, line, 300.0)
}

// Each saddle's obstacles, its drop in inches and its angle.
fn gist(obstacles: List<Obstacle>) -> List<(List<Int>, Int, SaddleAngle)> {
  saddles_under(obstacles)
    .map(it => (it.passes.map(pass => pass.obstacle), it.drop / inch, it.angle))
}

// A 30° curve reaches 1.206" from its corner on a 4 1/2" radius, and 2.546" on 9 1/2". The slope
// takes 13.856".
test "a saddle's level part is just long enough for the widest bender" {
  corners = saddles_under([beam_at(80)])[0].corners()
  expect is_at(corners[0], 63.938, 0.0) and is_at(corners[1], 77.794, 8.0)
  expect is_at(corners[2], 92.206, 8.0) and is_at(corners[3], 106.062, 0.0)
  wider = saddles_under([beam_at(80)], sizes: [:three_quarters, :two])[0].corners()
  expect is_at(wider[1], 76.454, 8.0) and is_at(wider[2], 93.546, 8.0)
}

test "there's no saddle for what's gone round, has no depth yet, or is past the straight's end" {
  expect gist([Obstacle { ..beam_at(80), way: :round }]).is_empty()
  expect gist([Obstacle { ..beam_at(80), hang: none }]).is_empty()
  expect gist([beam_at(301)]).is_empty() and gist([beam_at(300)]).size == 1
}

// The pipe's edge is 0.539" from the nearer duct, and so within 1" from 0.842" before its corner.
test "a straight that only passes beside a duct goes low if it's within an inch" {
  [saddle] = saddles_under([under(obstacle(:duct, 80, 73, 20, 20))]) else panic("there's one")
  expect saddle.from.is_near(79.158, 0.001) and saddle.to.is_near(100.842, 0.001)
  expect gist([under(obstacle(:duct, 80, 74, 20, 20))]).is_empty()
}

test "a straight that's exactly an inch from a duct stays up" {
  duct = Obstacle { ..under(obstacle(:duct, 80, 0, 20, 20)), y: 74 * inch + 12 }
  expect saddles_under([duct], sizes: [:three]).is_empty()
  expect saddles_under([Obstacle { ..duct, y: duct.y - 1 }], sizes: [:three]).size == 1
}

// Each ramp takes 16.268", so 44.536" from one beam to the next is the least that keeps them apart.
test "saddles that would overlap become one, with the deeper drop and the smaller angle" {
  expect gist([beam_at(80), beam_at(125)]) == [([0], 8, :thirty), ([1], 8, :thirty)]
  expect gist([beam_at(80), beam_at(124)]) == [([0, 1], 8, :thirty)]
  expect gist([beam_at(120, hang: 11), beam_at(80, angle: :forty_five)]) == [([1, 0], 12, :thirty)]
}

test "a joined saddle that reaches back to an earlier one is joined to that too" {
  (first, second) = (beam_at(80), beam_at(140, hang: 11))
  expect gist([first, second]).size == 2
  expect gist([first, second, beam_at(170, hang: 1, angle: :ten)]) == [([0, 1, 2], 12, :ten)]
}

test "a beam that's above a wide duct doesn't shorten its saddle" {
  [saddle] = saddles_under([under(obstacle(:duct, 60, 0, 90, 216)), beam_at(80)])
    else panic("they're joined")
  expect saddle.from.is_near(59.0, 1e-6) and saddle.to.is_near(151.0, 1e-6)
}

fn point(x: F64, y: F64) -> Point { Point { x, y } }

fn square(x: F64, y: F64, degrees: F64 = 0.0) -> Quad {
  Line { origin: point(x, y), direction: heading(degrees) }.band(-1.0, 1.0, 1.0)
}

test "for someone who's walking east, down the page is to the right" {
  expect heading(0.0).turn_to(point(0.0, 1.0)).is_near(90.0, 1e-9)
  expect heading(0.0).turned(-90.0).distance_to(point(0.0, -1.0)) < 1e-9
  expect Line.through(point(0.0, 5.0), point(9.0, 5.0)).across(point(3.0, 7.0)) == 2.0
}

test "lines meet at one point unless they're parallel" {
  level = Line.through(point(0.0, 5.0), point(9.0, 5.0))
  meeting = level.meet(Line.through(point(1.0, 1.0), point(2.0, 2.0))) else panic("they meet")
  expect meeting.distance_to(point(5.0, 5.0)) < 1e-9
  expect level.meet(Line.through(point(9.0, 0.0), point(0.0, 0.0))) is none
}

test "shapes overlap only if they share more than an edge" {
  expect square(0.0, 0.0).overlaps(square(1.9, 1.9))
  expect not square(0.0, 0.0).overlaps(square(2.0, 0.0))
  expect square(0.0, 0.0).overlaps(square(2.3, 0.0, degrees: 45.0))
  expect not square(0.0, 0.0).overlaps(square(1.9, 1.9, degrees: 45.0))
}

// At 45°, the beam and an inch on each side take 12" × √2, and each edge of the band adds its
// reach.
test "a band is near a shape for longer when it crosses slantwise" {
  beam = Line { origin: Point { x: 0.0, y: 0.0 }, direction: heading(90.0) }.band(-99.0, 99.0, 5.0)
  (degrees, half) = each((0.0, 6.0), (45.0, 6.0 * (2.0).sqrt() + 3.0), (90.0, 100.0))
  line = Line { origin: Point { x: 0.0, y: 0.0 }, direction: heading(degrees) }
  (from, to) = line.stretch_near(beam, 3.0, 1.0) else panic("they meet")
  expect from.is_near(-half, 1e-6) and to.is_near(half, 1e-6)
}

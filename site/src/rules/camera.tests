import ../testing/plans { is_at }

const room = Bounds { middle: Point { x: 180.0, y: 108.0 }, extent: Point { x: 360.0, y: 216.0 } }
const screen = Point { x: 780.0, y: 600.0 }

test "the whole ceiling is in view at first, with a border for the rulers" {
  frame = Camera {}.frame(room, screen)
  expect frame.view_box() == "-15 -15 390 246" and frame.pixel == 0.5
  expect is_at(frame.point_under(Point { x: 30.0, y: 84.0 }, screen), 0.0, 0.0)
}

test "zooming keeps the same place under the pointer, and zooming out centers the ceiling again" {
  var camera = Camera {}
  camera.follow(Motion { x: 230.0, y: 284.0, scale: 3.0 }, camera.frame(room, screen), screen, room)
  closer = camera.frame(room, screen)
  expect is_at(closer.point_under(Point { x: 230.0, y: 284.0 }, screen), 100.0, 100.0)
  camera.follow(Motion { x: 0.0, y: 0.0, scale: 0.01 }, closer, screen, room)
  expect camera == Camera {}
}

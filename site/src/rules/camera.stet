// Which part of the ceiling is in view.
import extra/gestures { Motion }
import ./geometry { Bounds, Point }

pub const closest_zoom = 12.0

// The pixels that are left round the ceiling for its rulers.
const border = 30.0

// `pan` is how far the middle of the view is from the middle of the ceiling.
pub data Camera { zoom: F64 = 1.0, pan: Point = Point { x: 0.0, y: 0.0 } }

// An SVG viewBox in inches, and how many of them a pixel covers.
pub data Frame { middle: Point, extent: Point, pixel: F64 }

// `room` is the whole plan, in inches, and `screen` is about how many pixels there are for it,
// across and down.
pub fn Camera.frame(self, room: Bounds, screen: Point) -> Frame {
  pixel = max(room.extent.x / (screen.x - 2.0 * border), room.extent.y / (screen.y - 2.0 * border))
  extent = room.extent + Point { x: border, y: border } * (2.0 * pixel)
  Frame { middle: room.middle + @pan, extent: extent / @zoom, pixel: pixel / @zoom }
}

pub fn Frame.view_box(self) -> Text {
  corner = @middle - @extent / 2.0
  "{corner.x} {corner.y} {@extent.x} {@extent.y}"
}

// The browser centers a viewBox in its element, as large as will fit.
fn Frame.scale_in(self, element: Point) -> F64 {
  max(@extent.x / max(1.0, element.x), @extent.y / max(1.0, element.y))
}

pub fn Frame.point_under(self, pointer: Point, element: Point) -> Point {
  @middle + (pointer - element / 2.0) * @scale_in(element)
}

// What was under the gesture stays under it, unless the ceiling would slide out of view.
pub fn Camera.follow(edit self, motion: Motion, frame: Frame, element: Point, room: Bounds) {
  pointer = Point { x: motion.x, y: motion.y }
  held = frame.point_under(pointer - Point { x: motion.dx, y: motion.dy }, element)
  zoom = (@zoom * motion.scale).clamp(1.0, closest_zoom)
  middle = held - (pointer - element / 2.0) * (frame.scale_in(element) * @zoom / zoom)
  (pan, most) = (middle - room.middle, room.extent / 2.0 * (1.0 - 1.0 / zoom))
  @zoom = zoom
  @pan = Point { x: pan.x.clamp(-most.x, most.x), y: pan.y.clamp(-most.y, most.y) }
}

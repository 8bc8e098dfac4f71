// Points and shapes on the plan. They're in inches, with y pointing down the page.
import json { Json }

// Shapes that only share an edge don't overlap, even after rounding.
pub const touching = 0.001

pub data Point { x: F64, y: F64 }
pub Point is vector
pub Point is Json

pub fn Point.dot(self, other: Point) -> F64 { @x * other.x + @y * other.y }
pub fn Point.length(self) -> F64 { @dot(self).sqrt() }
pub fn Point.distance_to(self, other: Point) -> F64 { (other - self).length() }
pub fn Point.halfway_to(self, other: Point) -> Point { (self + other) / 2.0 }
pub fn Point.rounded(self) -> Point { Point { x: @x.round(), y: @y.round() } }

// A direction has a length of one. From a point to itself, any direction will do.
pub fn Point.direction_to(self, other: Point) -> Point {
  distance = @distance_to(other)
  if distance < touching { heading(0.0) } else { (other - self) / distance }
}

// The direction that's this many degrees clockwise from east.
pub fn heading(degrees: F64) -> Point {
  Point { x: degrees.to_radians().cos(), y: degrees.to_radians().sin() }
}

pub fn Point.degrees(self) -> F64 { @y.atan2(@x).to_degrees() }

// What's on the right hand of someone who faces this way.
pub fn Point.right(self) -> Point { Point { x: -@y, y: @x } }

pub fn Point.turned(self, degrees: F64) -> Point {
  by = heading(degrees)
  self * by.x + @right() * by.y
}

// How many degrees to turn from this direction to the other. A turn to the left is negative.
pub fn Point.turn_to(self, other: Point) -> F64 {
  @right().dot(other).atan2(@dot(other)).to_degrees()
}

// A line with no ends. Places are measured along it from `origin`, and across it to the right.
pub data Line { origin: Point, direction: Point }

pub fn Line.through(from: Point, to: Point) -> Line {
  Line { origin: from, direction: from.direction_to(to) }
}

pub fn Line.along(self, point: Point) -> F64 { (point - @origin).dot(@direction) }
pub fn Line.across(self, point: Point) -> F64 { (point - @origin).dot(@direction.right()) }

pub fn Line.at(self, along: F64, across: F64 = 0.0) -> Point {
  @origin + @direction * along + @direction.right() * across
}

// Returns none if the lines are parallel, or within about half a degree of it.
pub fn Line.meet(self, other: Line) -> Point? {
  approach = @direction.dot(other.direction.right())
  if approach.abs() < 0.01 { none } else { @at(-other.across(@origin) / approach) }
}

// A rectangle that's square to the walls.
pub data Bounds { middle: Point, extent: Point }

// A convex shape with four corners, which are in order round it.
pub data Quad { corners: [Point; 4] }

// The rectangle that runs along a line from `from` to `to`, and reaches `reach` to each side of it.
pub fn Line.band(self, from: F64, to: F64, reach: F64) -> Quad {
  Quad { corners: [@at(from, -reach), @at(to, -reach), @at(to, reach), @at(from, reach)] }
}

pub fn Quad.center(self) -> Point { @corners[0].halfway_to(@corners[2]) }

// The least and the greatest distance of the shape in a direction.
pub fn Quad.extent(self, direction: Point) -> (F64, F64) {
  var least = F64.infinity(), most = -F64.infinity()
  for corner in @corners {
    distance = corner.dot(direction)
    (least, most) = (min(least, distance), max(most, distance))
  }

  (least, most)
}

// From where to where a band that reaches `reach` to each side of the line is within `room` of a
// shape. Returns none if it never is.
pub fn Line.stretch_near(self, shape: Quad, reach: F64, room: F64) -> (F64, F64)? {
  corners = shape.corners.map(corner => Point { x: @along(corner), y: @across(corner) })
  limit = reach + room - touching
  if corners.all(it => it.y >= limit) or corners.all(it => it.y <= -limit) { return none }

  // Each end is `room` from a corner, or else where an edge of the band is that far from a side.
  var ends = List<F64>()
  for i, corner in corners {
    beside = max(0.0, corner.y.abs() - reach)
    if beside <= room {
      ahead = (room * room - beside * beside).sqrt()
      ends.extend([corner.x - ahead, corner.x + ahead])
    }

    next = corners[(i + 1) % 4]
    shift = corner.direction_to(next).right() * room
    for (from, to) in [(corner + shift, next + shift), (corner - shift, next - shift)] {
      for edge in [-reach, reach] {
        if (from.y < edge) == (to.y < edge) { continue }
        ends.push(from.x + (to.x - from.x) * (edge - from.y) / (to.y - from.y))
      }
    }
  }

  (try ends.min(), try ends.max())
}

// Two convex shapes are apart just when a side of one of them has the other wholly beyond it.
pub fn Quad.overlaps(self, other: Quad) -> Bool {
  not @has_side_apart_from(other) and not other.has_side_apart_from(self)
}

fn Quad.has_side_apart_from(self, other: Quad) -> Bool {
  for i in 0..4 {
    outward = @corners[i].direction_to(@corners[(i + 1) % 4]).right()
    (least, most) = @extent(outward)
    (other_least, other_most) = other.extent(outward)
    if most <= other_least + touching or other_most <= least + touching { return true }
  }

  false
}

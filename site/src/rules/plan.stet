// All that the crew leader decides. Everything else on the page is worked out from this.
import json { Json }
import ./geometry { Bounds, Line, Point, Quad, heading, touching }
import ./length { Tenths, foot, inch, to_inches }
import ./rack { Rack, fine_to_inches }
import ./route { Route }

pub const shortest_wall = 6 * foot
pub const longest_wall = 200 * foot
pub const thinnest_obstacle = 2 * inch
pub const shortest_stock = 2 * foot
pub const longest_stock = 20 * foot
pub const least_margin = inch / 2
pub const least_hang = inch / 4
pub const most_hang = 4 * foot

// The inches that pipes and boxes have to keep from a beam or a duct.
pub const clearance = 1.0

pub type WallLength = Int where shortest_wall <= it <= longest_wall
pub type Position = Int where 0 <= it <= longest_wall
pub type Thickness = Int where thinnest_obstacle <= it <= longest_wall

// How far an obstacle hangs below the top of the largest pipe.
pub type Hang = Int where least_hang <= it <= most_hang

pub type Stock = Int where shortest_stock <= it <= longest_stock
pub type Margin = Int where least_margin <= it <= foot
pub type BendLimit = Int where 0 <= it <= 1080, "Enter a whole number of degrees, from 0 to 1080."

pub data Ceiling { width: WallLength = 30 * foot, depth: WallLength = 18 * foot }

// `thickness` is what a new one gets, until it's drawn or typed otherwise.
pub table ObstacleKind | label: Str | thickness: Thickness {
  beam                 | "Beam"     | 10 * inch
  duct                 | "Duct"     | 24 * inch
}

// How the pipes get past an obstacle.
pub type Way = round | under

pub table SaddleAngle   | tenths: Tenths {
  ten                   | 100
  twenty_two_and_a_half | 225
  thirty                | 300
  forty_five            | 450
  sixty                 | 600
}

// `x` and `y` are the distances from the left wall and the top wall. `hang` and `angle` are kept
// while it's gone round, so that they needn't be entered again.
pub data Obstacle {
  kind: ObstacleKind,
  x: Position,
  y: Position,
  width: Thickness,
  depth: Thickness,
  way: Way = :round,
  hang: Hang? = none,
  angle: SaddleAngle = :thirty,
}

// How the pipes go round the route's bends: all about one center, or each on its own bender's
// radius.
pub table BendStyle | label: Str {
  concentric        | "Concentric"
  one_shot          | "One shot"
}

pub data Crew {
  stock: Stock = 10 * foot,
  // The most degrees of bend between two boxes.
  bend_limit: BendLimit = 360,
  // The straight pipe that a coupling or a box's connector needs beside it.
  margin: Margin = 2 * inch,
  bends: BendStyle = :concentric,
}

pub data Plan {
  name: Text,
  rack: Rack,
  route: Route,
  obstacles: List<Obstacle> = [],
  ceiling: Ceiling = Ceiling {},
  crew: Crew = Crew {},
}

pub Plan is Json

// Something on the plan that can be pointed at, by its place in the route or among the obstacles.
pub type Part = node(Int) | leg(Int) | obstacle(Int)

pub fn Crew.limit_in_tenths(self) -> Tenths { @bend_limit * 10 }

pub fn Ceiling.far_corner(self) -> Point { Point { x: to_inches(@width), y: to_inches(@depth) } }

pub fn Ceiling.nearest(self, point: Point) -> Point {
  Point { x: point.x.clamp(0.0, to_inches(@width)), y: point.y.clamp(0.0, to_inches(@depth)) }
}

// A move stops at the walls. What's past one already can come back, but can't go farther.
pub fn Ceiling.stop(self, from: Point, to: Point) -> Point {
  Point {
    x: to.x.clamp(min(from.x, 0.0), max(from.x, to_inches(@width))),
    y: to.y.clamp(min(from.y, 0.0), max(from.y, to_inches(@depth))),
  }
}

pub type Wall = left | right | top | bottom

// The walls that a shape goes through. It doesn't go through any if it only touches them.
pub fn Ceiling.walls_crossed_by(self, shape: Quad) -> List<Wall> {
  var crossed = List<Wall>()
  for corner in shape.corners {
    beyond = corner - @nearest(corner)
    if beyond.length() < touching { continue }

    // Outside a corner of the room, the wall that it's farther past always counts.
    enough = min(touching, max(beyond.x.abs(), beyond.y.abs()))
    for wall in Wall.all {
      if distance_past(wall, beyond) >= enough and not crossed.has(wall) { crossed.push(wall) }
    }
  }

  crossed
}

table distance_past(wall: Wall, beyond: Point) -> F64 {
  :left   | _ => -beyond.x
  :right  | _ => beyond.x
  :top    | _ => -beyond.y
  :bottom | _ => beyond.y
}

// A new one, before it's put anywhere.
pub fn Obstacle.of(kind: ObstacleKind) -> Obstacle {
  Obstacle { kind, x: 0, y: 0, width: kind.thickness, depth: 6 * foot }
}

pub fn Obstacle.origin(self) -> Point { Point { x: to_inches(@x), y: to_inches(@y) } }
pub fn Obstacle.extent(self) -> Point { Point { x: to_inches(@width), y: to_inches(@depth) } }

// How far it hangs, if the pipes go under it. Until that's entered, it's still in their way.
pub fn Obstacle.hang_to_clear(self) -> Hang? {
  if @way == :under { @hang } else { none }
}

// The obstacle with `room` inches added on every side.
pub fn Obstacle.outline(self, room: F64 = 0.0) -> Quad {
  half = @extent() / 2.0
  middle = Line { origin: @origin() + half, direction: heading(0.0) }
  middle.band(-half.x - room, half.x + room, half.y + room)
}

pub fn Plan.title(self) -> Text {
  if @name.is_blank() { "Untitled job" } else { @name }
}

pub fn Plan.has(self, part: Part) -> Bool {
  match part {
    :node(node) => 0 <= node < @route.nodes.size
    :leg(leg) => 0 <= leg < @route.leg_count()
    :obstacle(index) => 0 <= index < @obstacles.size
  }
}

pub fn Plan.is_box(self, part: Part) -> Bool {
  part is :node(node) and @route.nodes[node].kind == :box
}

pub fn Plan.middle_of(self, part: Part) -> Point {
  match part {
    :node(node) => @route.nodes[node].at
    :leg(leg) => @route.nodes[leg].at.halfway_to(@route.nodes[leg + 1].at)
    :obstacle(index) => @obstacles[index].outline().center()
  }
}

// All that has to be in view. A slide or a shrunken ceiling can leave something outside the walls,
// which has to be within reach to be dragged back.
pub fn Plan.bounds(self) -> Bounds {
  var low = Point { x: 0.0, y: 0.0 }, high = @ceiling.far_corner()
  for at in @route.nodes.map(node => node.at) + @obstacles.map(obstacle => obstacle.origin()) {
    low = Point { x: min(low.x, at.x), y: min(low.y, at.y) }
    high = Point { x: max(high.x, at.x), y: max(high.y, at.y) }
  }

  Bounds { middle: low.halfway_to(high), extent: high - low }
}

// Each kind is numbered by itself, as in "Duct 2".
pub fn Plan.obstacle_name(self, index: Int) -> Text {
  kind = @obstacles[index].kind
  "{kind.label} {@obstacles[..index].count(other => other.kind == kind) + 1}"
}

// Boxes are square, in even sizes from 8", with at least 2" to spare on each side of the group.
pub fn Plan.box_size(self) -> F64 {
  max(8.0, ((fine_to_inches(@rack.width()) + 4.0) / 2.0).ceil() * 2.0)
}

// A box is hung square to the pipes that arrive at it, or if it's the first, to those that leave.
pub fn Plan.box_axis(self, node: Int) -> Line {
  direction = if @route.leg_count() == 0 {
    heading(0.0)
  } else {
    @route.leg(max(0, node - 1)).direction
  }

  Line { origin: @route.nodes[node].at, direction }
}

pub fn Plan.box_outline(self, node: Int) -> Quad {
  half = @box_size() / 2.0
  @box_axis(node).band(-half, half, half)
}

// Whether the node is a box, and the point is in the square that goes `reach` each way from it.
pub fn Plan.is_on_box(self, node: Int, point: Point, reach: F64) -> Bool {
  axis = @box_axis(node)
  @route.nodes[node].kind == :box
    and max(axis.along(point).abs(), axis.across(point).abs()) <= reach
}

// The last box that has the point in it or corner that's within `reach`, or else the nearest leg.
pub fn Plan.route_part_at(self, point: Point, reach: F64) -> Part? {
  for index, node in reverse @route.nodes {
    is_hit = match node.kind {
      :box => @is_on_box(index, point, @box_size() / 2.0)
      :corner => node.at.distance_to(point) <= reach
    }

    if is_hit { return Part.node(index) }
  }

  legs = List.filled_by(@route.leg_count(), leg => leg)
  Part.leg(try legs.min_by(leg => @route.nearest_on(leg, point).distance_to(point)))
}

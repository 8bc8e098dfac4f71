// The text of the SVG paths that the plan is drawn with.
import ../rules/course { Place }
import ../rules/curve { Curve }
import ../rules/geometry { Line, Point }
import ../rules/layout { CutPipe }
import ../rules/pieces { Piece }
import ../rules/rack { Lane, fine_to_inches }
import ../rules/saddle { Saddle }
import ../rules/track { Track }

fn pair(point: Point) -> Text { "{point.x.round_to(3)} {point.y.round_to(3)}" }

pub fn through(points: [Point]) -> Text { "M" + points.map(pair).join("L") }

pub fn middle(track: Track) -> Text { beside(track, track.curves, 0.0) }

pub fn pipe(track: Track, lane: Lane) -> Text {
  beside(track, track.curves.map(curve => curve.made_by(lane)), fine_to_inches(lane.offset))
}

// The line that keeps `across` inches to the right of a track, as it goes round these curves.
fn beside(track: Track, curves: [Curve], across: F64) -> Text {
  var path = "M{pair(track.straights[0].line.at(0.0, across))}"
  for curve in curves {
    path += "L{pair(curve.entry.at(0.0, across))}"
    end = curve.at(1.0, across)
    radius = end.distance_to(curve.center()).round_to(3)
    path += "A{radius} {radius} 0 0 {if curve.side() == :right { 1 } else { 0 }} {pair(end)}"
  }

  last = track.straights[track.straights.size - 1]
  path + "L{pair(last.line.at(last.length, across))}"
}

// A saddle and the straight on each side of it, from `from` to `to`, on the widest bender's curves.
pub fn from_the_side(saddle: Saddle, from: F64, to: F64) -> Text {
  var points: List<Point> = [Point { x: from, y: 0.0 }]
  points.extend(saddle.corners())
  points.push(Point { x: to, y: 0.0 })
  setback = points[1].x - saddle.start()
  var path = "M{pair(points[0])}"
  for i in 1..=4 {
    (before, after) =
      (Line.through(points[i], points[i - 1]), Line.through(points[i], points[i + 1]))
    path += "L{pair(before.at(setback))}Q{pair(points[i])} {pair(after.at(setback))}"
  }

  path + "L{pair(points[5])}"
}

// A short stroke along the pipe at each coupling, reaching `reach` sixteenths each way.
pub fn couplings(track: Track, cut: CutPipe, reach: Int) -> List<Text> {
  joints = cut.pieces.map(piece => piece.from).filter(at => at > 0)
  joints.map(at => through([
    cut.pipe.course.point_at(track, at - reach),
    cut.pipe.course.point_at(track, at + reach),
  ]))
}

// A stroke across the pipe at each pencil mark.
pub fn marks(track: Track, cut: CutPipe) -> Text {
  var path = ""
  half = fine_to_inches(cut.pipe.lane.size.diameter) / 2.0
  for bend in cut.pipe.bends {
    for shot in bend.shots {
      at = cut.pipe.course.point_at(track, shot.at)
      across = match track.turns[bend.turn].curve() {
        some(curve) => at.direction_to(curve.made_by(cut.pipe.lane).center())
        none => track.stretches[bend.turn].line.direction.right()
      }

      path += through([at - across * half, at + across * half])
    }
  }

  path
}

fn places_along(track: Track, cut: CutPipe, piece: Piece) -> List<Place> {
  in_bends = piece.bends.flat_map(bend => {
    List.filled_by(9, i => bend.span.from + (bend.span.to - bend.span.from) * i / 8)
  })

  ([piece.from] + in_bends + [piece.to]).map(at => cut.pipe.course.place_at(track, at))
}

// Points along a piece once it's bent, from above. Its start is at the origin, pointing to the
// right.
pub fn bent_shape(track: Track, cut: CutPipe, piece: Piece) -> List<Point> {
  points = places_along(track, cut, piece).map(place => place.at)
  start = Line.through(points[0], points[1])
  points.map(point => Point { x: start.along(point), y: start.across(point) })
}

// The same from the side, as if its sideways bends were straightened out.
pub fn bent_profile(track: Track, cut: CutPipe, piece: Piece) -> List<Point> {
  places = places_along(track, cut, piece)
  var points = List<Point>(), x = 0.0
  for i, place in places {
    if i > 0 { x += place.at.distance_to(places[i - 1].at) }
    points.push(Point { x, y: place.below - places[0].below })
  }

  points
}

// A viewBox that holds all of the points, with a little room round them.
pub fn box_round(points: [Point]) -> Text {
  (xs, ys) = (points.map(point => point.x), points.map(point => point.y))
  (left, top) = (xs.min() else 0.0, ys.min() else 0.0)
  (width, height) = ((xs.max() else 0.0) - left, (ys.max() else 0.0) - top)
  "{left - 6.0} {top - 6.0} {width + 12.0} {height + 12.0}"
}

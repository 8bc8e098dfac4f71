// The text of the SVG paths that the plan is drawn with.
import ../rules/geometry { Line, Point }
import ../rules/layout { CutPipe }
import ../rules/pieces { Piece }
import ../rules/rack { fine_to_inches }
import ../rules/track { Track }

fn pair(point: Point) -> Text { "{point.x.round_to(3)} {point.y.round_to(3)}" }

pub fn through(points: [Point]) -> Text { "M" + points.map(pair).join("L") }

// The line that keeps `across` inches to the right of a track.
pub fn beside(track: Track, across: F64) -> Text {
  var path = "M{pair(track.straights[0].line.at(0.0, across))}"
  for i, straight in track.straights {
    path += "L{pair(straight.line.at(straight.length, across))}"
    curve = track.curves.get(i) else break
    end = curve.at(1.0, across)
    radius = end.distance_to(curve.center()).round_to(3)
    path += "A{radius} {radius} 0 0 {if curve.side() == :right { 1 } else { 0 }} {pair(end)}"
  }

  path
}

// A short stroke along the pipe at each coupling, reaching `reach` sixteenths each way.
pub fn couplings(track: Track, cut: CutPipe, reach: Int) -> List<Text> {
  joints = cut.pieces.map(piece => piece.from).filter(at => at > 0)
  joints.map(at => through([
    cut.pipe.point_at(track, at - reach),
    cut.pipe.point_at(track, at + reach),
  ]))
}

// A stroke across the pipe at each pencil mark.
pub fn marks(track: Track, cut: CutPipe) -> Text {
  var path = ""
  half = fine_to_inches(cut.pipe.lane.size.diameter) / 2.0
  for i, bend in cut.pipe.bends {
    for shot in bend.shots {
      at = cut.pipe.point_at(track, shot.at)
      across = match track.turns[i].curve() {
        some(curve) => at.direction_to(curve.center())
        none => track.stretches[i].line.direction.right()
      }

      path += through([at - across * half, at + across * half])
    }
  }

  path
}

// Points along a piece once it's bent, with its start at the origin and pointing to the right.
pub fn bent_shape(track: Track, cut: CutPipe, piece: Piece) -> List<Point> {
  in_bends = piece.bends.flat_map(bend => {
    List.filled_by(9, i => bend.span.from + (bend.span.to - bend.span.from) * i / 8)
  })

  points = ([piece.from] + in_bends + [piece.to]).map(at => cut.pipe.point_at(track, at))
  start = Line.through(points[0], points[1])
  points.map(point => Point { x: start.along(point), y: start.across(point) })
}

// A viewBox that holds all of the points, with a little room round them.
pub fn box_round(points: [Point]) -> Text {
  (xs, ys) = (points.map(point => point.x), points.map(point => point.y))
  (left, top) = (xs.min() else 0.0, ys.min() else 0.0)
  (width, height) = ((xs.max() else 0.0) - left, (ys.max() else 0.0) - top)
  "{left - 6.0} {top - 6.0} {width + 12.0} {height + 12.0}"
}

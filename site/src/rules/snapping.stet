// Pulls a dragged point onto the lines that give tidy angles. `reach` is how many inches it may be
// pulled, and with 0 it's only rounded to the inch.
import ./geometry { Line, Point, heading }
import ./route { Route }

const usual_headings = [0.0, 90.0, 45.0, 135.0, 30.0, 60.0, 120.0, 150.0]

// Where two guides cross is best, and then anywhere on one.
fn snap(point: Point, guides: [Line], reach: F64) -> Point {
  near = guides.filter(guide => guide.across(point).abs() < reach)
  crossings = near.flat_map(one => near.filter_map(other => one.meet(other)))
  if crossings.min_by(it => it.distance_to(point)) is some(crossing)
      and crossing.distance_to(point) < 1.5 * reach {
    return crossing
  }

  guide = near.min_by(it => it.across(point).abs()) else return point.rounded()
  guide.at(guide.along(point).round())
}

// A corner is drawn to the usual headings from each of its neighbors, and to the legs that it has.
pub fn corner_place(route: Route, corner: Int, point: Point, reach: F64) -> Point {
  var guides: List<Line> = [route.leg(corner - 1), route.leg(corner)]
  for neighbor in [corner - 1, corner + 1] {
    origin = route.nodes[neighbor].at
    for degrees in usual_headings { guides.push(Line { origin, direction: heading(degrees) }) }
  }

  snap(point, guides, reach)
}

// A box is drawn to its own legs, and to wherever it would need fewer bends.
pub fn box_place(route: Route, box: Int, point: Point, reach: F64) -> Point {
  var guides = List<Line>()
  for neighbor in [box - 1, box + 1] {
    node = route.nodes.get(neighbor) else continue
    line = Line.through(node.at, route.nodes[box].at)
    guides.push(line)
    guides.push(match node.kind {
      :box => Line { ..line, direction: line.direction.right() }
      :corner => Line { ..line, origin: route.nodes[2 * neighbor - box].at }
    })
  }

  snap(point, guides, reach)
}

// A leg is drawn to where it was, and to where a sidestep at either end would vanish.
pub fn leg_distance(route: Route, leg: Int, distance: F64, reach: F64) -> F64 {
  var stops: List<F64> = [0.0]
  for (end, beyond) in [(leg, leg - 1), (leg + 1, leg + 2)] {
    if route.nodes[end].kind == :corner {
      stops.push(route.leg(leg).across(route.nodes[beyond].at))
    }
  }

  near = stops.filter(stop => (stop - distance).abs() < reach)
  near.min_by(stop => (stop - distance).abs()) else distance.round()
}

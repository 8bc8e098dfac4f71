// The part of the ceiling that a run takes up, as convex patches that can be tested for overlap.
import ./curve { Curve }
import ./geometry { Point, Quad, heading }
import ./plan { Part, Plan }
import ./rack { Lane, fine_to_inches }
import ./route { Run }
import ./track { Track }

const facet_degrees = 15.0

// The bounds make it quick to pass over patches that are far apart.
pub type Patch {
  pub readonly part: Part,
  pub readonly shape: Quad,
  // The run that this is only a sketch of, if that run's pipes have no shape.
  pub readonly sketch_of: Run? = none,
  low: Point,
  high: Point,
}

pub fn Patch.new(part: Part, shape: Quad) -> Patch {
  ((left, right), (top, bottom)) = (shape.extent(heading(0.0)), shape.extent(heading(90.0)))
  Patch { part, shape, low: Point { x: left, y: top }, high: Point { x: right, y: bottom } }
}

pub fn Patch.overlaps(self, other: Patch) -> Bool {
  @low.x < other.high.x
    and other.low.x < @high.x
    and @low.y < other.high.y
    and other.low.y < @high.y
    and @shape.overlaps(other.shape)
}

// The middle of what two patches' bounds share, which is near enough to point at.
pub fn Patch.meeting_point(self, other: Patch) -> Point {
  low = Point { x: max(@low.x, other.low.x), y: max(@low.y, other.low.y) }
  low.halfway_to(Point { x: min(@high.x, other.high.x), y: min(@high.y, other.high.y) })
}

pub fn of_box(plan: Plan, node: Int) -> Patch { Patch(:node(node), plan.box_outline(node)) }

pub fn of_pipes(plan: Plan, track: Track) -> List<Patch> {
  (reach, lanes) = (plan.rack.half_width(), plan.rack.lanes())
  var patches = List<Patch>()
  for i, straight in track.straights {
    patches.push(Patch(:leg(straight.leg), straight.line.band(0.0, straight.length, reach)))
    if track.curves.get(i) is some(curve) { patches.append(of_curve(curve, lanes, reach)) }
  }

  patches
}

// A run whose bends don't fit is still in the way of the others. It's taken as it's drawn: as wide
// as the group, and straight from node to node.
pub fn of_sketch(plan: Plan, run: Run) -> List<Patch> {
  reach = plan.rack.half_width()
  List.filled_by(run.to - run.from, i => {
    leg = run.from + i
    band = plan.route.leg(leg).band(0.0, plan.route.leg_length(leg), reach)
    Patch { ..Patch(:leg(leg), band), sketch_of: run }
  })
}

// All that's between the inner pipe and the outer one. With one-shot bends they go straight on at
// each end, as far as their own curves.
fn of_curve(curve: Curve, lanes: [Lane], reach: F64) -> List<Patch> {
  (inner, outer) = (curve.made_by(curve.innermost(lanes)), curve.made_by(curve.outermost(lanes)))
  var quads = facets(inner, outer, reach)
  if inner != curve or outer != curve {
    edge = curve.inward() * reach
    for end in [0.0, 1.0] {
      corners = [
        curve.at(end, edge),
        curve.at(end, -edge),
        outer.at(end, -edge),
        inner.at(end, edge),
      ]
      quads.push(Quad { corners })
    }
  }

  quads.map(quad => Patch(:node(curve.node), quad))
}

// The outer corners are pushed out, so that the facets cover all of the curve.
fn facets(inner: Curve, outer: Curve, reach: F64) -> List<Quad> {
  count = (outer.degrees.abs() / facet_degrees).ceil().to_int_clamped(0, 12)
  (radius, inward) = (fine_to_inches(outer.radius), outer.inward())
  outer_radius = (radius + reach) / (facet_degrees / 2.0).to_radians().cos()
  (inner_edge, outer_edge) = (inward * reach, inward * (radius - outer_radius))
  List.filled_by(count, i => {
    (from, to) = (F64(i) / F64(count), F64(i + 1) / F64(count))
    corners = [
      inner.at(from, inner_edge),
      outer.at(from, outer_edge),
      outer.at(to, outer_edge),
      inner.at(to, inner_edge),
    ]
    Quad { corners }
  })
}

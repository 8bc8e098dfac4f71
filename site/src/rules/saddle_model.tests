// Holds the saddles up against a plain model of them. It's worked out from README.md by searching,
// and on purpose shares nothing with saddle.stet.
import ../testing/jobs { job_going_under }
import ../testing/model { center_line, distance_to, shoe_of, steps_in_a_curve, width_of }
import ./geometry { Line, Point }
import ./layout { lay_out }
import ./length { to_inches }
import ./plan { Obstacle, Plan }
import ./route { Run }

// Where a function that only falls and then rises is least.
fn lowest(from: F64, to: F64, f: fn(F64) -> F64) -> F64 {
  var low = from, high = to
  while high - low > 1e-5 {
    third = (high - low) / 3.0
    if f(low + third) < f(high - third) { high -= third } else { low += third }
  }

  low
}

// Where something that's true at `inside` stops being so, on the way to `outside`.
fn edge(inside: F64, outside: F64, holds: fn(F64) -> Bool) -> F64 {
  var near = inside, far = outside
  while (far - near).abs() > 1e-5 {
    middle = (near + far) / 2.0
    if holds(middle) { near = middle } else { far = middle }
  }

  near
}

// How near the group is to an obstacle, this far along a line.
fn gap(plan: Plan, obstacle: Obstacle, line: Line, along: F64) -> F64 {
  reach = width_of(plan.rack) / 2.0
  nearest = lowest(-reach, reach, across => distance_to(obstacle, line.at(along, across)))
  distance_to(obstacle, line.at(along, nearest))
}

data Dip { from: F64, to: F64, drop: F64, degrees: F64 }

fn dip_under(plan: Plan, obstacle: Obstacle, line: Line) -> Dip? {
  center = obstacle.origin() + obstacle.extent() / 2.0
  if line.across(center).abs() > width_of(plan.rack) / 2.0 + 30.0 { return none }
  (first, last) = (line.along(center) - 30.0, line.along(center) + 30.0)
  middle = lowest(first, last, along => gap(plan, obstacle, line, along))
  if gap(plan, obstacle, line, middle) > 0.999 { return none }
  Dip {
    from: edge(middle, first, along => gap(plan, obstacle, line, along) < 1.0),
    to: edge(middle, last, along => gap(plan, obstacle, line, along) < 1.0),
    drop: to_inches(try obstacle.hang) + 1.0,
    degrees: F64(obstacle.angle.tenths) / 10.0,
  }
}

fn Dip.setback(self, shoe: F64) -> F64 { shoe * (@degrees / 2.0).to_radians().tan() }
fn Dip.slope(self) -> F64 { @drop / @degrees.to_radians().sin() }

fn Dip.ramp(self, shoe: F64) -> F64 {
  @slope() * @degrees.to_radians().cos() + 2.0 * @setback(shoe)
}

fn joined(dips: List<Dip>, shoe: F64) -> List<Dip> {
  for later in 1..dips.size {
    for earlier in reverse 0..later {
      (one, other) = (dips[earlier], dips[later])
      if one.to + one.ramp(shoe) <= other.from - other.ramp(shoe) { continue }
      var fewer = copy dips
      fewer[earlier] = Dip {
        from: min(one.from, other.from),
        to: max(one.to, other.to),
        drop: max(one.drop, other.drop),
        degrees: min(one.degrees, other.degrees),
      }

      _ = fewer.remove(later)
      return joined(fewer, shoe)
    }
  }

  dips
}

// Each straight of a run, with its length.
fn straights_of(plan: Plan, run: Run) -> List<(Line, F64)> {
  places = center_line(plan, run)
  List.filled_by(run.to - run.from, i => {
    start = i * (steps_in_a_curve + 1)
    (places[start], places[start].along(places[start + 1].origin))
  })
}

fn check_against_the_model(plan: Plan) {
  shoe =
    plan.rack.pipes.map(pipe => shoe_of(plan.rack, pipe.size)).max() else panic("there's a pipe")
  for laid in lay_out(plan) {
    var total = plan.route.bend_in(laid.run), can_be_made = true
    straights = straights_of(plan, laid.run)
    for i, (line, length) in straights {
      near = plan.obstacles.filter_map(obstacle => dip_under(plan, obstacle, line))
      dips = joined(
        near.filter(dip => dip.to > 0.0 and dip.from < length).sorted_by(dip => dip.from),
        shoe,
      )
      saddles = laid.track.straights[i].saddles
      expect saddles.size == dips.size
      for k, dip in dips {
        corners = saddles[k].corners()
        expect corners[1].distance_to(Point { x: dip.from - dip.setback(shoe), y: dip.drop }) < 0.01
        expect corners[2].distance_to(Point { x: dip.to + dip.setback(shoe), y: dip.drop }) < 0.01
        expect corners[0].distance_to(corners[1]).is_near(dip.slope(), 1e-6)
        expect corners[2].distance_to(corners[3]).is_near(dip.slope(), 1e-6)

        margin = to_inches(plan.crew.margin)
        total += (40.0 * dip.degrees).to_int_clamped()
        can_be_made = can_be_made
          and dip.slope() >= 2.0 * dip.setback(shoe) - 1e-9
          and dip.from - dip.ramp(shoe) >= (if i == 0 { margin } else { 0.0 })
          and dip.to + dip.ramp(shoe)
            <= length - (if i == straights.size - 1 { margin } else { 0.0 })
      }
    }

    expect laid.total_bend == total and laid.is_over_limit == (total > plan.crew.bend_limit * 10)
    expect can_be_made
      != laid.flags.any(flag => flag.problem is :crowded_saddle(..) | :shallow_saddle(..))
    expect can_be_made or not laid.has_marks()
  }
}

test "the saddles, their degrees and their flags are the model's" (seed: Int, must_fit: Bool) {
  check_against_the_model(job_going_under(seed, must_fit))
}

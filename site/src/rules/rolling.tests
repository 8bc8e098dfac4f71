// The bench again, in three dimensions. Each piece is bent and rolled just as its sheet says, and
// the pipe is then held up against the obstacles and the next box.
import ../testing/jobs { job_going_under }
import ../testing/model { diameter, distance_to, most_drift, offset_of, shoe_of }
import ../testing/plans { across, beam_at, in_one_shot, round_a_corner }
import ./geometry { Point }
import ./layout { RunLayout, lay_out }
import ./length { to_inches }
import ./pieces { Piece }
import ./plan { Ceiling, Crew, Obstacle, Plan, longest_wall }
import ./samples { Sample }
import ./track { Direction }

// East, south and toward the floor, which are in the order of a right hand's fingers.
data Space { x: F64, y: F64, z: F64 }
Space is vector

const floorward = Space { x: 0.0, y: 0.0, z: 1.0 }

fn Space.of(point: Point) -> Space { Space { x: point.x, y: point.y, z: 0.0 } }
fn Space.on_plan(self) -> Point { Point { x: @x, y: @y } }

fn Space.cross(self, other: Space) -> Space {
  Space {
    x: @y * other.z - @z * other.y,
    y: @z * other.x - @x * other.z,
    z: @x * other.y - @y * other.x,
  }
}

// The end of the pipe so far. `pull` is the side of it that the bender would bend it toward.
data Tip { at: Space, ahead: Space, pull: Space }

// Turning the pipe clockwise brings the side that was counterclockwise of the bender round to it.
fn Tip.roll_clockwise(edit self, quarters: Int) {
  for _ in 0..quarters { @pull = @pull.cross(@ahead) }
}

fn Tip.facing(self, direction: Direction) -> Space {
  right = Space.of(Point { x: 0.0, y: 0.0 }.direction_to(@ahead.on_plan()).right())
  match direction {
    :right => right
    :left => right * -1.0
    :down => @ahead.cross(right)
    :up => right.cross(@ahead)
  }
}

fn Tip.bend(edit self, radius: F64, radians: F64) {
  (cos, sin) = (radians.cos(), radians.sin())
  @at = @at + @ahead * (radius * sin) + @pull * (radius * (1.0 - cos))
  (@ahead, @pull) = (@ahead * cos + @pull * sin, @pull * cos - @ahead * sin)
}

// Goes straight on, and notes a spot every half inch or less.
fn Tip.go(edit self, inches: F64, edit spots: List<Tip>) {
  count = (inches * 2.0).ceil().to_int_clamped(1)
  for _ in 0..count {
    @at = @at + @ahead * (inches / F64(count))
    spots.push(self)
  }
}

fn bend_and_roll(edit tip: Tip, pieces: [Piece], shoe: F64, crew: Crew) -> List<Tip> {
  var spots: List<Tip> = [tip]
  for number, piece in pieces {
    var used = 0.0
    for i, step in piece.steps() {
      // A piece can be hung any way round in its coupling. After its first bend, only rolls count.
      if i == 0 { tip.pull = tip.facing(step.direction) }
      tip.roll_clockwise(match step.roll {
        none => 0
        some(:clockwise) => 1
        some(:over) => 2
        some(:counterclockwise) => 3
      })

      for mark in step.marks {
        expect mark.at >= crew.margin
        tip.go(to_inches(mark.at) - used, edit spots)
        radians = (F64(mark.angle) / 10.0).to_radians()
        for _ in 0..20 {
          tip.bend(shoe, radians / 20.0)
          spots.push(tip)
        }

        used = to_inches(mark.at) + shoe * radians
      }
    }

    rest = to_inches(piece.length()) - used
    rounding = if number == pieces.size - 1 { 1.0 / 16.0 } else { 0.0 }
    expect piece.length() <= crew.stock and rest >= to_inches(crew.margin) - rounding
    tip.go(rest, edit spots)
  }

  spots
}

// Whether the pipe's middle or either of its sides is within `room` of an obstacle, from above.
fn Tip.is_near(self, obstacle: Obstacle, radius: F64, room: F64) -> Bool {
  distance_to(obstacle, @at.on_plan()) < radius + room and [-radius, 0.0, radius].any(aside => {
    distance_to(obstacle, (@at + @facing(:right) * aside).on_plan()) < room
  })
}

fn check_run(plan: Plan, laid: RunLayout) {
  (route, run, half_box) = (plan.route, laid.run, plan.box_size() / 2.0)
  (first, last) = (route.leg(run.from), route.leg(run.to - 1))
  for i, pipe in plan.rack.pipes {
    (pieces, offset) = (laid.pipes[i].pieces, offset_of(plan.rack, i))
    steps = pieces.flat_map(piece => piece.steps())
    expect laid.total_bend == steps.flat_map(step => step.marks).sum(mark => mark.angle)

    // These are README.md's limits on rounding.
    in_height =
      F64(steps.filter(step => step.direction is :down | :up).sum(step => step.angle)) / 16_000.0
    on_plan = in_height + F64(run.to - run.from) / 16.0 + most_drift(route, run)

    var tip = Tip {
      at: Space.of(first.at(half_box, offset)),
      ahead: Space.of(first.direction),
      pull: floorward,
    }

    spots = bend_and_roll(edit tip, pieces, shoe_of(plan.rack, pipe.size), plan.crew)
    knockout = last.at(route.leg_length(run.to - 1) - half_box, offset)
    expect tip.at.on_plan().distance_to(knockout) <= on_plan
    expect tip.at.z.abs() <= in_height + 1e-9 and tip.ahead.z.abs() < 1e-9

    // With no corner to swing it, a pipe is exactly in its lane, and so keeps its order and its
    // gaps.
    if run.to - run.from == 1 {
      expect spots.all(spot => first.across(spot.at.on_plan()).is_near(offset, 0.001))
    }

    radius = diameter(pipe.size) / 2.0
    for obstacle in plan.obstacles {
      least = to_inches(obstacle.hang else panic("all are gone under")) + 1.0 - in_height
      expect spots.all(
        spot => spot.at.z >= least or not spot.is_near(obstacle, radius, 1.0 - on_plan)
      )
    }
  }
}

fn check_on_the_bench(plan: Plan) {
  for laid in lay_out(plan) {
    if laid.flags.is_empty() { check_run(plan, laid) }
  }
}

test "pipes that are bent and rolled by their sheets clear what they go under, and reach the box" (
  seed: Int,
) {
  check_on_the_bench(job_going_under(seed, true))
}

test "one-shot pipes clear what they go under, and reach the box" (seed: Int) {
  check_on_the_bench(in_one_shot(job_going_under(seed, true)))
}

test "the warehouse's pipes clear its beams, and reach their boxes" {
  check_on_the_bench(Sample.warehouse.plan())
  check_on_the_bench(in_one_shot(Sample.warehouse.plan()))
}

test "many of the generated jobs' runs have saddles, joined saddles and quarter turns" {
  runs = List
    .filled_by(100, seed => lay_out(job_going_under(seed, true)))
    .flat_map(job => job.filter(laid => laid.flags.is_empty()))
  saddles = runs.flat_map(laid => laid.track.straights.flat_map(straight => straight.saddles))
  steps = runs.flat_map(laid => laid.pipes[0].pieces.flat_map(piece => piece.steps()))
  expect saddles.size >= 100 and saddles.count(saddle => saddle.passes.size > 1) >= 20
  expect steps.count(step => step.roll is some(:clockwise | :counterclockwise)) >= 20
}

test "pipes clear the owner's saddles, and the most that the highest limit allows" {
  many = Plan {
    ..across(2300, List.filled_by(27, i => beam_at(80 + 81 * i, hang: 4, angle: :ten))),
    ceiling: Ceiling { width: longest_wall },
  }

  expect lay_out(many)[0].total_bend == 10_800
  for job in [across(336, [beam_at(150)]), round_a_corner(24.0), round_a_corner(96.0), many] {
    expect lay_out(job)[0].flags.is_empty()
    check_on_the_bench(job)
  }
}

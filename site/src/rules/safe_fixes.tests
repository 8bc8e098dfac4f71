// Presses every fix on jobs that already have flags, and holds the result up against the plain
// model of where the pipes are.
import random { Rng }
import ../testing/model { center_line, diameter, distance_to, offset_of, one_shot_line }
import ../testing/plans { in_one_shot, obstacle, plan_of, sketch, straight }
import ./fixes { relieve, steer_around }
import ./geometry { Point }
import ./layout { lay_out }
import ./plan { Obstacle, Part, Plan }
import ./route { Node }

// One place in three is at a wall, or just past it.
fn drawn_place(edit rng: Rng, wall: Int) -> F64 {
  F64(
    if rng.chance(0.67) {
      rng.between(20, wall - 20)
    } else {
      wall * rng.below(2) + rng.between(-5, 5)
    }
  )
}

// It has the point in it, or is just beside it.
fn duct_near(edit rng: Rng, point: Point, largest: Int) -> Obstacle {
  (width, depth) = (rng.between(2, largest), rng.between(2, largest))
  (x, y) = (point.x.to_int_clamped(0), point.y.to_int_clamped(0))
  (left, top) = ([x - width - 6, x - width / 2, x + 6], [y - depth - 6, y - depth / 2, y + 6])
  obstacle(:duct, max(0, left[rng.below(3)]), max(0, top[rng.below(3)]), width, depth)
}

fn troubled_job(seed: Int) -> Plan {
  var rng = random.new(seed)
  var at = Point { x: drawn_place(edit rng, 360), y: drawn_place(edit rng, 216) }
  var nodes: List<Node> = [Node { at, kind: :box }]
  for legs_left in reverse 0..rng.between(1, 4) {
    if nodes.size % 2 == 1 {
      at.x = drawn_place(edit rng, 360)
    } else {
      at.y = drawn_place(edit rng, 216)
    }

    nodes.push(Node { at, kind: if legs_left == 0 or rng.chance(0.2) { :box } else { :corner } })
  }

  var plan = plan_of(nodes, sizes: [:three_quarters; 3])
  plan.crew.bend_limit = 90
  plan.obstacles.push(duct_near(edit rng, plan.middle_of(:leg(rng.below(nodes.size - 1))), 120))
  for node in nodes {
    if rng.chance(0.5) { plan.obstacles.push(duct_near(edit rng, node.at, 240)) }
  }

  if rng.chance(0.3) { in_one_shot(plan) } else { plan }
}

// A point every inch or less along the middle of each pipe.
fn points_on_pipes(plan: Plan) -> List<Point> {
  var points = List<Point>()
  for laid in lay_out(plan) {
    for i in 0..laid.pipes.size {
      places = match plan.crew.bends {
        :concentric => center_line(plan, laid.run).map(it => it.at(0.0, offset_of(plan.rack, i)))
        :one_shot => one_shot_line(plan, laid.run, i).map(it => it.origin)
      }

      for k in 1..places.size {
        count = places[k - 1].distance_to(places[k]).ceil().to_int_clamped(1)
        for step in 0..=count {
          points.push(places[k - 1] + (places[k] - places[k - 1]) * (F64(step) / F64(count)))
        }
      }
    }
  }

  points
}

// How near the pipes' middles come to each wall, and then to each obstacle.
fn distances(plan: Plan) -> List<F64> {
  var least = List.filled(4 + plan.obstacles.size, F64.infinity())
  for point in points_on_pipes(plan) {
    to_walls: List<F64> = [point.x, point.y, 360.0 - point.x, 216.0 - point.y]
    for i, distance in to_walls + plan.obstacles.map(it => distance_to(it, point)) {
      least[i] = min(least[i], distance)
    }
  }

  least
}

fn fixed_plans(plan: Plan) -> List<Plan> {
  var found = List<Plan>()
  for laid in lay_out(plan) {
    if laid.is_over_limit and relieve(plan, laid) is some(change) { found.push(change.plan) }
    for flag in laid.flags {
      :hits(index) = flag.problem else continue
      if steer_around(plan, flag.part, index) is some(change) { found.push(change.plan) }
    }
  }

  found
}

// An obstacle needs an inch, and may be flagged from 1.6" at its corner or round a curve.
test "no fix takes the pipes into a wall or a duct that they were clear of" (seed: Int) {
  (plan, radius) = (troubled_job(seed), diameter(:three_quarters) / 2.0)
  before = distances(plan)
  for fixed in fixed_plans(plan) {
    for i, distance in distances(fixed) {
      (needed, clear) = if i < 4 { (-0.01, 0.2) } else { (0.99, 1.7) }
      expect before[i] - radius < clear or distance - radius >= needed
    }
  }
}

test "many of the generated jobs have a flagged box, and still get a fix" {
  plans = List.filled_by(200, troubled_job).filter(plan => {
    lay_out(plan).any(laid => laid.flags.any(flag => plan.is_box(flag.part)))
  })

  expect plans.count(plan => not fixed_plans(plan).is_empty()) >= 20
}

fn way_round(plan: Plan) -> Text { sketch(steer_around(plan, :leg(0), 0)?.plan.route) }

// A wider way round can start by going back behind the box, where the other duct is in its way.
type Reach = Int where 1 <= it <= 40

test "a duct that's only against a box makes no difference to the way round" (
  up: Reach,
  down: Reach,
) {
  plan = Plan { ..straight(), obstacles: [obstacle(:duct, 110, 100 - up, 20, up + down)] }
  behind_the_box = obstacle(:duct, 0, 90, 17, 20)
  expect way_round(Plan { ..plan, obstacles: plan.obstacles + [behind_the_box] }) == way_round(plan)
}

// Leg 1 can only get round the beam at its top end.
fn hemmed_in(end: Point, take others: List<Obstacle>, top: Int = 85) -> Plan {
  nodes: List<Node> = [
    Node.box(24.0, 100.0),
    Node.corner(300.0, 100.0),
    Node { at: end, kind: :box },
  ]
  Plan { ..plan_of(nodes), obstacles: [obstacle(:beam, 110, top, 20, 216 - top)] + others }
}

test "pipes that are through one wall aren't taken through another" {
  expect way_round(hemmed_in(Point { x: 300.0, y: 230.0 }, [], top: 0)) == "none"
}

test "pipes aren't taken into a duct in a second place, though another leg is in it already" {
  expect way_round(hemmed_in(Point { x: 300.0, y: 40.0 }, [])) != "none"
  expect way_round(hemmed_in(Point { x: 300.0, y: 40.0 }, [obstacle(:duct, 60, 0, 250, 82)]))
    == "none"
}

test "a leg that crosses a beam may still cross it on the way round a duct" {
  plan = Plan {
    ..straight(),
    obstacles: [obstacle(:duct, 110, 60, 20, 65), obstacle(:beam, 118, 0, 4, 216)],
  }

  expect way_round(plan) == way_round(Plan { ..plan, obstacles: plan.obstacles[..1] })
}

// The duct is outside the curve, and the box that would take its place is clear of it.
test "a new box doesn't straighten the pipes into a duct that another box is against" {
  var plan = plan_of([Node.box(24.0, 34.0), Node.corner(90.0, 24.0), Node.box(100.0, 90.0)])
  (plan.rack.shoes[:half], plan.crew.bend_limit) = (60 * 16, 0)
  expect relieve(plan, lay_out(plan)[0]) is not none
  plan.obstacles = [obstacle(:duct, 10, 13, 70, 16)]
  expect distances(plan)[4] > 2.0 and lay_out(plan)[0].flags.map(it => it.part) == [Part.node(0)]
  expect relieve(plan, lay_out(plan)[0]) is none
}

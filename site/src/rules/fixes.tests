import ../testing/plans {
  across, beam_at, in_one_shot, obstacle, one_shot_through, plan_of, sketch, straight, under,
}
import ./route { Node }
import ./samples { Sample }

fn steered(plan: Plan) -> Plan? {
  flag = lay_out(plan)[0].flags[0]
  :hits(index) = flag.problem else panic("the first flag isn't a clash")
  steer_around(plan, flag.part, index)?.plan
}

// The duct is grown by 3", and the pipe's center passes 0.35" outside that, rounded up to the inch.
test "a straight run gets a 30° bypass, on the nearer side" {
  plan = Plan { ..straight(), obstacles: [obstacle(:duct, 110, 60, 20, 45)] }
  expect sketch(steered(plan)?.route)
    == "[20 100] (90.3 100) (105.9 109) (134.1 109) (149.7 100) [220 100]"
}

test "a leg between corners is slid, which takes no more bends" {
  var plan = plan_of([
    Node.box(10.0, 10.0), Node.corner(80.0, 10.0), Node.corner(80.0, 150.0), Node.box(200.0, 150.0),
  ])
  plan.obstacles = [obstacle(:beam, 70, 50, 30, 40)]
  expect sketch(steered(plan)?.route) == "[10 10] (66 10) (66 150) [200 150]"
}

test "a way round one obstacle doesn't go through another" {
  plan = Plan {
    ..straight(),
    obstacles: [obstacle(:duct, 110, 80, 20, 25), obstacle(:beam, 60, 106, 120, 110)],
  }

  fixed = steered(plan) else panic("there's a way on the other side")
  expect lay_out(fixed)[0].flags.is_empty() and fixed.route.nodes[2].at.y < 80.0
}

test "there's no way round a beam that goes from wall to wall, or one that's on a box" {
  expect steered(Plan { ..straight(), obstacles: [obstacle(:beam, 110, 0, 10, 216)] }) is none
  expect steered(Plan { ..straight(), obstacles: [obstacle(:beam, 10, 90, 10, 20)] }) is none
}

test "a box goes where it divides the bends evenly" {
  plan = Sample.plant_room.plan()
  fixed = relieve(plan, lay_out(plan)[0]) else panic("there's room for a box")
  expect lay_out(fixed.plan).map(laid => (laid.total_bend, laid.flag_count()))
    == [(1800, 0), (1800, 0)]
}

test "no box is offered if it can't lessen the excess" {
  var plan = plan_of([Node.box(10.0, 10.0), Node.corner(80.0, 10.0), Node.box(150.0, 80.0)])
  plan.crew.bend_limit = 30
  expect relieve(plan, lay_out(plan)[0]) is none
}

// The first saddle ends at 107.268", and the second starts 17.268" before its beam. A box
// and its margins take 12".
test "a box finds the only room between two saddles, however tight that is" {
  (x, is_found) = each((137, true), (136, false))
  var plan = across(336, [beam_at(80), beam_at(x)])
  plan.crew.bend_limit = 180
  fixed = relieve(plan, lay_out(plan)[0])
  expect (fixed is not none) == is_found
  if fixed is some(change) {
    expect lay_out(change.plan).map(laid => (laid.total_bend, laid.flag_count()))
      == [(1200, 0), (1200, 0)]
  }
}

test "a way round a duct leaves room for the saddle beside it" {
  plan = across(336, [obstacle(:duct, 130, 40, 20, 40), beam_at(80)])
  fixed = steered(plan) else panic("a steeper sidestep fits")
  expect lay_out(fixed)[0].flags.is_empty() and lay_out(fixed)[0].track.saddle_bend() == 1200
}

test "of two ways round, steering takes the one that needs no saddle" {
  plan = across(336, [obstacle(:duct, 130, 40, 100, 40), under(obstacle(:duct, 175, 83, 10, 40))])
  fixed = steered(plan) else panic("the far side is clear")
  expect lay_out(fixed)[0].flags.is_empty() and lay_out(fixed)[0].total_bend == 1200
}

test "a one-shot bend is slid clear of a duct that only its outer pipe reaches" {
  var plan = one_shot_through([(24, 40), (100, 40), (100, 140)], sizes: [:three_quarters; 6])
  plan.obstacles = [obstacle(:duct, 105, 11, 24, 24)]
  fixed = steered(plan) else panic("there's room to slide")
  expect lay_out(fixed)[0].flags.is_empty() and fixed.crew.bends == :one_shot
}

// The outer pipe reaches 211.7" from the left wall, or 191.1" if it's concentric. A slide of a foot
// takes it back only 17".
test "a sharp one-shot bend is slid back from a wall-to-wall beam, by more than a foot" {
  var plan =
    one_shot_through([(30, 40), (200, 40), (100, 140), (30, 140)], sizes: [:three_quarters; 6])
  plan.obstacles = [obstacle(:beam, 193, 0, 10, 216)]
  fixed = steered(plan) else panic("there's room to slide")
  expect lay_out(fixed)[0].flags.is_empty() and fixed.route.nodes.size == 4
}

// With 1/2" between them, these pipes are too close in a bend of 30°, and not in one of 22.5°.
test "a way round takes an angle at which one-shot pipes stay apart" {
  var plan = across(336, [obstacle(:duct, 170, 40, 20, 45)], sizes: [:three, :half])
  (plan.rack.gap, plan.rack.shoes[:three]) = (8, 16 * 16)
  expect lay_out(steered(plan) else panic("there's a way"))[0].total_bend == 1200
  laid = lay_out(steered(in_one_shot(plan)) else panic("there's a way"))[0]
  expect laid.flags.is_empty() and laid.total_bend == 900
}

test "a box that's added to a one-shot run divides its bends evenly" {
  plan = in_one_shot(Sample.plant_room.plan())
  fixed = relieve(plan, lay_out(plan)[0]) else panic("there's room for a box")
  expect lay_out(fixed.plan).map(laid => (laid.total_bend, laid.flag_count()))
    == [(1800, 0), (1800, 0)]
}

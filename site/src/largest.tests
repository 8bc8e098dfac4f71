// The largest job that the page allows: a full route of ten pipes, to and fro across a whole floor.
import test_tabs { css }
import ./rules/plan { Ceiling, Plan, longest_wall }
import ./rules/route { Node, most_nodes }
import ./testing/driving { open_with }
import ./testing/plans { in_one_shot, obstacle, plan_of, under }

with test_tabs

fn largest() -> Plan {
  nodes = List.filled_by(most_nodes, i => {
    (x, y) = (if (i + 1) % 4 < 2 { 60.0 } else { 600.0 }, 40.0 + F64(i / 2) * 39.0)
    if i % 4 == 0 or i == most_nodes - 1 { Node.box(x, y) } else { Node.corner(x, y) }
  })

  Plan {
    ..plan_of(nodes, sizes: [:half; 10]),
    ceiling: Ceiling { width: longest_wall, depth: longest_wall },
    obstacles: List.filled_by(40, i => obstacle(:duct, 700, 50 * i, 900, 24)),
  }
}

test "the largest job lays out, takes no more nodes, and prints" {
  set_time_limit(2m)
  tab = open_with(largest())
  expect tab.is_visible("Ready to bend") and tab.count(css(".run")) == 30
  tab.focus("Leg 1")
  tab.click("Add a box here")
  expect tab.is_visible("The route has as many bends and boxes as it can hold.")
  tab.click("Materials")
  expect tab.texts(css(".order td"))[3] == "600"
  tab.click("Bend sheets")
  expect tab.count(css(".pipe-sheet")) == 300
}

// Each of its 60 long legs goes under four beams.
fn under_beams() -> Plan {
  var plan = largest()
  plan.crew.bend_limit = 1080
  for i in 0..4 {
    plan.obstacles.push(
      under(obstacle(:beam, 160 + 110 * i, 0, 10, 2400), angle: :twenty_two_and_a_half)
    )
  }

  plan
}

test "the largest job lays out and prints with 240 saddles" {
  set_time_limit(2m)
  tab = open_with(under_beams())
  expect tab.is_visible("Ready to bend") and tab.count(css(".dip")) == 240
  tab.click("Bend sheets")
  expect tab.count(css(".profile")) == 240 and tab.count(css(".pipe-sheet")) == 300
}

test "the largest job lays out and prints with one-shot bends" {
  set_time_limit(2m)
  tab = open_with(in_one_shot(largest()))
  expect tab.is_visible("Ready to bend")
  tab.click("Bend sheets")
  expect tab.count(css(".pipe-sheet")) == 300 and tab.count(css(".marks li")) == 890
}

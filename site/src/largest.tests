// The largest job that the page allows: a full route of ten pipes, to and fro across a whole floor.
import test_tabs { css }
import ./driving { open_with }
import ./rules/plan { Ceiling, Plan, longest_wall }
import ./rules/plans { obstacle, plan_of }
import ./rules/route { Node, most_nodes }

with test_tabs

fn largest() -> Plan {
  nodes = List.filled_by(most_nodes, i => {
    (x, y) = (if (i + 1) % 4 < 2 { 60.0 } else { 600.0 }, 40.0 + F64(i / 2) * 39.0)
    if i % 4 == 0 or i == most_nodes - 1 { Node.box(x, y) } else { Node.corner(x, y) }
  })

  Plan {
    ..plan_of(nodes, sizes: [:half; 10]),
    ceiling: Ceiling { width: longest_wall, depth: longest_wall },
    obstacles: List.filled_by(40, i => obstacle(:duct, 700, 50 * i, 900, 24)),
  }
}

test "it lays out, takes no more nodes, and prints" {
  set_time_limit(2m)
  tab = open_with(largest())
  expect tab.is_visible("Ready to bend") and tab.count(css(".run")) == 30
  tab.focus("Leg 1")
  tab.click("Add a box here")
  expect tab.is_visible("The route has as many bends and boxes as it can hold.")
  tab.click("Materials")
  expect tab.texts(css(".order td"))[3] == "600"
  tab.click("Bend sheets")
  expect tab.count(css(".pipe-sheet")) == 300
}

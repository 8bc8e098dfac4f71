// A corner that rounds to 0° can only come from an opened job, and isn't a bend.
import test_tabs { BrowserTab, css }
import ../driving { flags_on, open_with }
import ../rules/plan { Ceiling, Plan, longest_wall }
import ../rules/plans { plan_of }
import ../rules/route { Node }

with test_tabs

fn ending_at(y: F64) -> BrowserTab {
  nodes: List<Node> = [Node.box(20.0, 20.0), Node.corner(120.0, 20.0), Node.box(2320.0, y)]
  open_with(Plan {
    ..plan_of(nodes),
    ceiling: Ceiling { width: longest_wall, depth: longest_wall },
  })
}

test "a corner of 0.03° gets no mark, and isn't counted" {
  tab = ending_at(21.0)
  expect tab.texts(css(".facts")) == ["0 bends · 20 pieces · longest pipe 191'"]
  expect flags_on(tab).is_empty() and tab.count(css(".gauge span")) == 0
  tab.focus("Bend 1")
  expect tab.texts(css(".measure")) == ["Too slight to bend, so it has no mark"]
  tab.click("Bend sheets")
  expect tab.texts(css(".work")) == List.filled(20, "Straight, with no bends.")
  expect tab.texts(css(".label b")) == List<Text>.filled(19, `120"`) + [`12"`]
}

test "one of 0.1° is a bend" {
  tab = ending_at(24.0)
  expect tab.texts(css(".facts")) == ["1 bend · 20 pieces · longest pipe 191'"]
  tab.click("Bend sheets")
  expect tab.texts(css(".step")) == [`0.1° right 96" 0.1°`]
}

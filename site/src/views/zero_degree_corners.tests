// A corner that rounds to 0° can only come from an opened job, and isn't a bend.
import test_tabs { BrowserTab, css }
import ../rules/plan { Ceiling, Plan, longest_wall }
import ../rules/route { Node }
import ../testing/driving { flags_on, open_with }
import ../testing/plans { beam_at, plan_of }

with test_tabs

fn ending_at(y: F64) -> BrowserTab {
  nodes: List<Node> = [Node.box(20.0, 20.0), Node.corner(120.0, 20.0), Node.box(2320.0, y)]
  open_with(Plan {
    ..plan_of(nodes),
    ceiling: Ceiling { width: longest_wall, depth: longest_wall },
  })
}

test "a corner of 0.03° gets no mark, and isn't counted" {
  tab = ending_at(21.0)
  expect tab.texts(css(".facts")) == ["0 bends · 20 pieces · longest pipe 191'"]
  expect flags_on(tab).is_empty() and tab.count(css(".gauge span")) == 0
  tab.focus("Bend 1")
  expect tab.texts(css(".measure")) == ["Too slight to bend, so it has no mark"]
  tab.click("Bend sheets")
  expect tab.texts(css(".work")) == List.filled(20, "Straight, with no bends.")
  expect tab.texts(css(".label b")) == List<Text>.filled(19, `120"`) + [`12"`]
}

test "a corner of 0.1° is a bend" {
  tab = ending_at(24.0)
  expect tab.texts(css(".facts")) == ["1 bend · 20 pieces · longest pipe 191'"]
  tab.click("Bend sheets")
  expect tab.texts(css(".step")) == [`0.1° right 96" 0.1°`]
}

fn with_a_saddle_after(corner: F64) -> BrowserTab {
  nodes: List<Node> = [Node.box(24.0, 100.0), Node.corner(corner, 100.0), Node.box(336.0, 100.1)]
  open_with(Plan { ..plan_of(nodes, sizes: [:three_quarters; 3]), obstacles: [beam_at(170)] })
}

test "a saddle after a corner that rounds to 0° has its four bends, and no roll before them" {
  tab = with_a_saddle_after(60.0)
  expect tab.texts(css(".facts"))[0].starts_with("4 bends ·")
  expect tab.texts(css(".total b")) == ["120°"] and flags_on(tab).is_empty()
  tab.click("Bend sheets")
  expect tab.texts(css(".pipe-1 .label b")) == [`120"`, `120"`, `64 1/16"`]
  expect tab.texts(css(".pipe-1 .piece:nth-of-type(2) .step")) == [
    `30° down 2 3/4" 30°`,
    `Roll over, then 30° up 18 11/16" 30°`,
    `30° up 33 1/16" 30°`,
    `Roll over, then 30° down 49" 30°`,
  ]
}

test "a saddle has to keep clear of a corner that rounds to 0°" {
  tab = with_a_saddle_after(160.0)
  expect flags_on(tab).size == 1 and tab.has_text(css(".flag"), `7 5/16" more room beside Bend 1.`)
  tab.click("Bend sheets")
  expect tab.count(css(".piece")) == 0
}

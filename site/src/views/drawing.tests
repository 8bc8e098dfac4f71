import test_tabs { BrowserTab, css }
import ../driving { open_with }
import ../rules/plan { Plan }
import ../rules/plans { elbow, obstacle, plan_of, straight }
import ../rules/route { Node }

with test_tabs

fn read_off(tab: BrowserTab, selector: Str, name: Str) -> Text {
  tab.attribute(css(selector), name) else panic("{selector} has no {name}")
}

fn left_elbow() -> Plan {
  plan_of([Node.box(20.0, 100.0), Node.corner(120.0, 100.0), Node.box(120.0, 20.0)])
}

test "a bend to the left curves to the left, and fills a quarter of the gauge" {
  tab = open_with(left_elbow())
  expect read_off(tab, ".tube", "d") == "M24 100L116 100A4 4 0 0 0 120 96L120 24"
  expect read_off(tab, ".gauge span", "style").contains("width: 25%")
}

// The outer pipe's curve starts at 114.647", and its first shot is about 3/4" into it.
test "each pencil mark is drawn across its pipe" {
  tab = open_with(elbow(sizes: [:half, :half]))
  outer = read_off(tab, ".pipe-1 .pencil", "d")
  expect outer.starts_with("M115.4") and outer.bytes.count(c => c == 'M') == 3
  expect read_off(tab, ".pipe-2 .pencil", "d").starts_with("M114.6")
}

test "an obstacle is drawn where it is, and a ruler's numbers are at their feet" {
  tab = open_with(Plan { ..straight(), obstacles: [obstacle(:beam, 300, 20, 10, 80)] })
  expect read_off(tab, ".obstacle", "transform") == "translate(305 60) rotate(-90)"
  expect ["width", "height"].map(name => read_off(tab, ".obstacle rect", name)) == ["80", "10"]
  expect tab.attribute(css(".ruler", text: "24'"), "x") == "288"
}

test "a box is turned to face its pipes" {
  tab = open_with(plan_of([Node.box(20.0, 20.0), Node.box(90.0, 90.0)]))
  expect read_off(tab, ".access-box:last-child > g", "transform") == "rotate(45)"
}

// The group is 6.206" wide, so its edges are 3.103" each side of the middle.
test "the cross-section has pipe 1 on the left" {
  tab = open_with(elbow(sizes: [:three, :half]))
  expect [1, 2].map(n => read_off(tab, ".cross-section .pipe-{n}", "cx")) == ["-1.353", "2.75"]
}

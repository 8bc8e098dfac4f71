import test_tabs { BrowserTab, css, open_tab }
import ../rules/plan { Plan }
import ../rules/route { Node }
import ../testing/driving { choose, open_with }
import ../testing/plans { across, beam_at, elbow, in_one_shot, obstacle, plan_of, straight }

with test_tabs

fn read_off(tab: BrowserTab, selector: Str, name: Str) -> Text {
  tab.attribute(css(selector), name) else panic("{selector} has no {name}")
}

fn left_elbow() -> Plan {
  plan_of([Node.box(20.0, 100.0), Node.corner(120.0, 100.0), Node.box(120.0, 20.0)])
}

test "a bend to the left curves to the left, and fills a quarter of the gauge" {
  tab = open_with(left_elbow())
  expect read_off(tab, ".tube", "d") == "M24 100L116 100A4 4 0 0 0 120 96L120 24"
  expect read_off(tab, ".gauge span", "style").contains("width: 25%")
}

// The outer pipe's curve starts at 114.647", and its first shot is about 3/4" into it.
test "each pencil mark is drawn across its pipe" {
  tab = open_with(elbow(sizes: [:half, :half]))
  outer = read_off(tab, ".pipe-1 .pencil", "d")
  expect outer.starts_with("M115.4") and outer.bytes.count(c => c == 'M') == 3
  expect read_off(tab, ".pipe-2 .pencil", "d").starts_with("M114.6")
}

// The lanes are 1.353" each side of the route, and each curve starts 4" before its own corner.
test "one-shot pipes and their marks are drawn on their own curves, on the plan and the key plan" {
  tab = open_with(in_one_shot(elbow(sizes: [:half, :half])))
  for screen in ["Plan", "Bend sheets"] {
    tab.click(screen)
    tubes = [1, 2].map(n => read_off(tab, ".conduit.pipe-{n} .tube", "d"))
    expect tubes == [
      "M24 18.647L117.353 18.647A4 4 0 0 1 121.353 22.647L121.353 96",
      "M24 21.353L114.647 21.353A4 4 0 0 1 118.647 25.353L118.647 96",
    ]
    expect read_off(tab, ".bed", "d") == tubes.join("")
    expect read_off(tab, ".pipe-1 .pencil", "d") == "M117.377 18.294L117.373 19"
  }
}

test "an obstacle is drawn where it is, and a ruler's numbers are at their feet" {
  tab = open_with(Plan { ..straight(), obstacles: [obstacle(:beam, 300, 20, 10, 80)] })
  expect read_off(tab, ".obstacle", "transform") == "translate(305 60) rotate(-90)"
  expect ["width", "height"].map(name => read_off(tab, ".obstacle rect", name)) == ["80", "10"]
  expect tab.attribute(css(".ruler", text: "24'"), "x") == "288"
}

test "a box is turned to face its pipes" {
  tab = open_with(plan_of([Node.box(20.0, 20.0), Node.box(90.0, 90.0)]))
  expect read_off(tab, ".access-box:last-child > g", "transform") == "rotate(45)"
}

// The group is 6.206" wide, so its edges are 3.103" each side of the middle.
test "the cross-section has pipe 1 on the left" {
  tab = open_with(elbow(sizes: [:three, :half]))
  expect [1, 2].map(n => read_off(tab, ".cross-section .pipe-{n}", "cx")) == ["-1.353", "2.75"]
}

test "the plan and the key plan show where the group is low, and by how much" {
  tab = open_with(across(336, [beam_at(80), beam_at(240, hang: 11)]))
  for screen in ["Plan", "Bend sheets"] {
    tab.click(screen)
    expect tab.texts(css(".dip")) == [`↓8"`, `↓12"`]
  }
}

// The marks are over where the curves start, each 1.206" of pipe before its corner.
test "a saddle is shaded between its corners, and its marks are drawn" {
  tab = open_with(across(144, [beam_at(80)]))
  (slopes, low) = (read_off(tab, ".slopes", "d"), read_off(tab, ".low", "d"))
  expect slopes.starts_with("M63.938 ") and slopes.contains("L106.062 ")
  expect low.starts_with("M77.794 ") and low.contains("L92.206 ")
  marks = read_off(tab, ".pencil", "d").split('M').list().filter_map(it => it.cut(' ').0.to_float())
  expect marks.size == 4
  for i, x in [62.732, 76.75, 91.0, 105.018] { expect marks[i].is_near(x, 0.07) }
}

test "the warehouse goes under its beams" {
  tab = open_tab("/")
  expect tab.count(css(".dip")) == 0
  choose(tab, "Warehouse, with wall-to-wall beams")
  expect tab.is_visible("Ready to bend") and tab.texts(css(".dip")) == [`↓8"`, `↓11"`]
}

test "the pipes are drawn round one center, at their own radii" {
  tab = open_with(elbow(sizes: [:half, :half]))
  expect tab.attribute(css(".pipe-1 .tube"), "d")
    == "M24 18.647L114.647 18.647A6.706 6.706 0 0 1 121.353 25.353L121.353 96"
  expect tab.attribute(css(".pipe-2 .tube"), "d")
    == "M24 21.353L114.647 21.353A4 4 0 0 1 118.647 25.353L118.647 96"
}

// The pipe leaves the box at 24", so its first length ends at 144".
test "a coupling is drawn where the first length ends" {
  expect open_with(straight()).attribute(css(".coupling"), "d") == "M142.625 100L145.375 100"
}

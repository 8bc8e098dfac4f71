// What the sheets say for the saddles that the owner worked out by hand.
import test_tabs { BrowserTab, css }
import ../rules/plan { Obstacle }
import ../testing/driving { alerts_on, figures_on, pieces_on, sheets_of, totals_on }
import ../testing/plans { across, beam_at, round_a_corner }

with test_tabs

test "a beam is a clash while it's gone round, or has no depth" {
  beam = each(Obstacle { ..beam_at(80), way: :round }, Obstacle { ..beam_at(80), hang: none })
  tab = sheets_of(across(144, [beam]))
  expect alerts_on(tab) == ["Leg 1 runs into Beam 1."]
  expect pieces_on(tab) == [`A1-1 Cut 112" Straight, with no bends.`]
}

test "a saddle's bends read down, up, up and down" {
  tab = sheets_of(across(144, [beam_at(80)]))
  expect alerts_on(tab).is_empty() and totals_on(tab) == ["120° of bend"]
  expect tab.texts(css(".label b")) == [`116 1/16"`]
  expect tab.texts(css(".step")) == [
    `30° down 34 3/4" 30°`,
    `Roll over, then 30° up 50 11/16" 30°`,
    `30° up 65 1/16" 30°`,
    `Roll over, then 30° down 81" 30°`,
  ]
}

test "a steeper saddle is shorter, and takes more bend" {
  tab = sheets_of(across(144, [beam_at(80, angle: :forty_five)]))
  expect totals_on(tab) == ["180° of bend"]
  expect figures_on(tab) == `117 7/8" 39 1/4" 50 3/8" 65 15/16" 77 1/16"`
}

test "each pipe has its own marks for a saddle's corners" {
  tab = sheets_of(across(144, [beam_at(80)], sizes: [:three_quarters, :two]))
  expect figures_on(tab)
    == `114 1/16" 32 3/8" 48 5/16" 65 3/8" 81 5/16" 113 13/16" 31 1/16" 46 15/16" 63 15/16" 79 13/16"`
}

test "a coupling can go on a saddle's slope, between two bends" {
  expect sheets_of(across(336, [beam_at(150)])).texts(css(".piece")) == [
    `A1-1 Cut 118 11/16" 30° down 104 3/4" 30° from the side`,
    `A1-2 Full 120" 30° up 2" 30° 30° up 16 3/8" 30° Roll over, then 30° down 32 5/16" 30° from the side`,
    `A1-3 Cut 69 3/8" Straight, with no bends.`,
  ]
}

test "two beams that are close share a saddle" {
  tab = sheets_of(across(336, [beam_at(80, angle: :forty_five), beam_at(120, hang: 11)]))
  expect totals_on(tab) == ["120° of bend"]
  expect figures_on(tab) == `120" 27 13/16" 51 3/4" 106 1/8" 120" 10 1/16" 70 3/16"`
}

test "saddles count against the limit, and a run that's over it keeps its marks" {
  var plan = across(336, [beam_at(80), beam_at(240, hang: 11)])
  plan.crew.bend_limit = 240
  expect alerts_on(sheets_of(plan)).is_empty()
  plan.crew.bend_limit = 180
  tab = sheets_of(plan)
  expect alerts_on(tab) == ["The bends add up to 240°, which is 60° over the limit."]
  expect tab.has_text(css("h4 small"), `26' 2 1/4" in all`) and tab.count(css(".step")) == 8
}

test "after a sideways bend, the piece is rolled a quarter turn" {
  (x, side, roll) = each((24.0, "right", "counterclockwise"), (96.0, "left", "clockwise"))
  tab = sheets_of(round_a_corner(x))
  expect totals_on(tab) == ["210° of bend"] and tab.texts(css(".label b")) == [`120"`, `26 1/8"`]
  expect tab.texts(css(".step")) == [
    "90° {side} 27 1/2\" 90°",
    "Roll a quarter turn {roll}, then 30° down 68 13/16\" 30°",
    `Roll over, then 30° up 84 3/4" 30°`,
    `30° up 99 1/8" 30°`,
    `Roll over, then 30° down 115 1/16" 30°`,
  ]
}

test "a saddle that would start inside a box leaves its run with no marks" {
  tab = sheets_of(across(144, [beam_at(44)]))
  expect alerts_on(tab) == [
    `The saddle under Beam 1 needs 3 5/16" more room beside Box A. Move them apart, or go under at 45°.`,
  ]
  expect figures_on(tab) == ""
  moved = sheets_of(across(144, [beam_at(48)]))
  expect alerts_on(moved).is_empty()
    and figures_on(moved) == `116 1/16" 2 3/4" 18 11/16" 33 1/16" 49"`
}

test "a saddle that's too shallow for its angle leaves its run with no marks" {
  tab = sheets_of(across(144, [beam_at(80, hang: 2, angle: :sixty)], sizes: [:two]))
  expect alerts_on(tab)
    == ["The saddle under Beam 1 is too shallow for the bender's curves. Go under at 30° or less."]
  expect figures_on(tab) == ""
  gentler = sheets_of(across(144, [beam_at(80, hang: 2)], sizes: [:two]))
  expect alerts_on(gentler).is_empty()
  expect figures_on(gentler) == `113 1/8" 40 11/16" 46 5/8" 63 9/16" 69 7/16"`
}

fn number(tab: BrowserTab, selector: Str, name: Str) -> F64 {
  tab.attribute(css(selector), name)?.to_float() else panic("{selector} has no {name}")
}

test "each saddle is shown from the side, with its obstacles and its drop" {
  tab = sheets_of(across(336, [
    beam_at(80, angle: :forty_five),
    beam_at(120, hang: 11),
    beam_at(240),
  ]))
  expect tab.texts(css(".profile figcaption")) == [
    `12" drop at 30° under Beam 1 and Beam 2, on Leg 1`,
    `8" drop at 30° under Beam 3, on Leg 1`,
  ]
  expect tab.texts(css(".profile text")) == [`12"`, `8"`] and tab.count(css(".hanging")) == 3
  expect sheets_of(across(144, [beam_at(44)])).count(css(".profile")) == 0
}

// The straight starts at Box A's wall, 28" from the left one.
test "a saddle's picture has the pipe level and an inch below the beam, from an inch before it" {
  tab = sheets_of(across(144, [beam_at(80)]))
  (x, width) = (number(tab, ".hanging", "x"), number(tab, ".hanging", "width"))
  bottom = number(tab, ".hanging", "y") + number(tab, ".hanging", "height")
  expect x.is_near(52.0, 1e-6) and width.is_near(10.0, 1e-6) and bottom.is_near(7.0, 1e-6)
  expect (tab.attribute(css(".side-pipe"), "d") else "").contains("Q49.794 8 51 8L63 8Q64.206 8")
}

test "a piece is pictured from each way that shows a bend" {
  tab = sheets_of(round_a_corner(24.0))
  expect tab.texts(css(".shapes small")) == ["from above", "from the side"]
  side = tab.attribute(css(".shape:last-of-type path:first-child"), "d") else ""
  expect side.starts_with("M0 0L27.5 0L") and side.contains(" 8L")
}

// What the sheets say for the one-shot bends that the owner worked out by hand.
import test_tabs { css }
import ../rules/plan { Plan }
import ../rules/rack { Gap, TradeSize }
import ../testing/driving { alerts_on, flags_on, open_with, pieces_on, sheets_of, totals_on }
import ../testing/plans { one_shot_through, square_corner }

with test_tabs

test "each one-shot pipe has one mark for a 90° bend, and the marks are staggered" {
  expect pieces_on(sheets_of(one_shot_through(square_corner))) == [
    `A1-1 Cut 111 15/16" 90° right 52 7/16" 90°`,
    `A2-1 Cut 106 1/16" 90° right 49 1/2" 90°`,
    `A3-1 Cut 100 1/4" 90° right 46 9/16" 90°`,
  ]
}

test "a one-shot sidestep leaves every pipe the same length" {
  expect pieces_on(sheets_of(one_shot_through([(24, 72), (60, 72), (72, 84), (130, 84)]))) == [
    `A1-1 Cut 98 9/16" 45° right 29 3/8" 45° Roll over, then 45° left 46 1/8" 45°`,
    `A2-1 Cut 98 9/16" 45° right 28 1/8" 45° Roll over, then 45° left 44 15/16" 45°`,
    `A3-1 Cut 98 9/16" 45° right 26 15/16" 45° Roll over, then 45° left 43 11/16" 45°`,
  ]
}

test "with one shot, each size bends on its own radius" {
  expect pieces_on(sheets_of(one_shot_through(square_corner, sizes: [:three_quarters, :two])))
    == [`A1-1 Cut 112 1/4" 90° right 52 5/8" 90°`, `A2-1 Cut 103" 90° right 44 1/16" 90°`]
}

test "a coupling is kept off a one-shot pipe's own curve, and Materials has those pieces" {
  tab = sheets_of(one_shot_through([(24, 24), (144, 24), (144, 140)]))
  expect pieces_on(tab) == [
    `A1-1 Cut 110 7/16" Straight, with no bends.`,
    `A1-2 Cut 117 1/2" 90° right 2" 90°`,
    `A2-1 Full 120" 90° right 109 1/2" 90°`,
    `A2-2 Cut 102 1/16" Straight, with no bends.`,
    `A3-1 Full 120" 90° right 106 9/16" 90°`,
    `A3-2 Cut 96 1/4" Straight, with no bends.`,
  ]
  tab.click("Materials")
  expect tab.texts(css(".order td")) == [`3/4"`, "6", "3", "6"]
  expect tab.texts(css("ol li")) == [
    `A2-1 120"`,
    `A3-1 120"`,
    `A1-2 117 1/2"`,
    `A1-1 110 7/16"`,
    `A2-2 102 1/16"`,
    `A3-2 96 1/4"`,
  ]
}

test "a one-shot bend of over 90° is split as a lone pipe's is" {
  tab = sheets_of(one_shot_through([(24, 24), (120, 24), (60, 84)], sizes: [:three_quarters; 2]))
  expect tab.texts(css(".step"))
    == [`135° right 84 11/16" 67.5° 89 15/16" 67.5°`, `135° right 77 5/8" 67.5° 82 15/16" 67.5°`]
}

test "six pipes round four 90s take 24 shots, in place of 112" {
  var plan = one_shot_through(
    [(20, 20), (100, 20), (100, 100), (200, 100), (200, 20), (300, 20)],
    sizes: [:three_quarters; 6],
  )
  tab = sheets_of(plan)
  expect tab.count(css(".marks li")) == 24 and tab.count(css(".alert")) == 0
  expect totals_on(tab) == ["360° of bend"]
  expect tab.texts(css("h4 small"))
    == List.filled(6, `34' 4 1/4" in all, on a 4 1/2" bender radius`)
  plan.crew.bends = :concentric
  expect sheets_of(plan).count(css(".marks li")) == 112
}

test "pipes that would run into each other get no marks, and their flag says what would part them" {
  var plan = one_shot_through(square_corner, sizes: [:three, :half])
  tab = sheets_of(plan)
  expect pieces_on(tab).is_empty()
    and alerts_on(tab) == [
      `Pipes 1 and 2 would be too close in Bend 1. Make the bends concentric, or widen the gap to 2 1/4" or more.`,
    ]

  // No gap that the page allows would do.
  plan.rack.shoes[:three] = 48 * 16
  expect alerts_on(sheets_of(plan))
    == ["Pipes 1 and 2 would be too close in Bend 1. Make the bends concentric."]
}

fn with_gap(sizes: [TradeSize], gap: Gap) -> Plan {
  var plan = one_shot_through([(24, 24), (124, 24), (124, 124)], sizes: sizes)
  plan.rack.gap = gap
  plan
}

test "neighbors need 1/4\" between them in a bend, and are advised the least gap that leaves it" {
  (outer, inner, gap, least, advice) = each(
    (TradeSize.two, TradeSize.half, 19, 22, `1 3/8"`),
    (TradeSize.two, TradeSize.half, 21, 22, `1 3/8"`),
    (TradeSize.three, TradeSize.half, 35, 36, `2 1/4"`),
    (TradeSize.three, TradeSize.one_and_a_half, 12, 13, `13/16"`),
  )
  tab = sheets_of(with_gap([outer, inner], gap))
  expect pieces_on(tab).is_empty()
    and alerts_on(tab) == [
      "Pipes 1 and 2 would be too close in Bend 1. Make the bends concentric, or widen the gap to {advice} or more.",
    ]
  wider = sheets_of(with_gap([outer, inner], least))
  expect wider.count(css(".marks li")) == 2 and wider.count(css(".alert")) == 0
}

test "of two pairs of pipes that are too close, the flag names the closer" {
  sizes: List<TradeSize> = [:two, :half, :three, :half]
  expect flags_on(open_with(with_gap(sizes, 16))) == [
    `Pipes 3 and 4 would be too close in Bend 1. Make the bends concentric, or widen the gap to 2 1/4" or more.`,
  ]
  wider = sheets_of(with_gap(sizes, 36))
  expect wider.count(css(".marks li")) == 4 and wider.count(css(".alert")) == 0
}

test "the narrowest gap is enough if a one-shot bend doesn't narrow it" {
  sizes: List<TradeSize> = if each(true, false) { [:three_quarters; 3] } else { [:half, :two] }
  tab = sheets_of(with_gap(sizes, 4))
  expect tab.count(css(".marks li")) == sizes.size and tab.count(css(".alert")) == 0
}

// The pipe's two lines are each 56.922" long. Its curve starts at its mark, and is halfway round
// 1.318" inside each of them.
test "a one-shot piece's picture has the pipe's own curve" {
  tab = sheets_of(one_shot_through(square_corner))
  shape = tab.attribute(css(".pipe-sheet.pipe-1 .shape path:first-child"), "d") else ""
  numbers = shape.replace("M", " ").replace("L", " ").words().list().filter_map(it => it.to_float())
  for (point, x, y) in [(1, 52.422, 0.0), (5, 55.604, 1.318), (10, 56.922, 56.922)] {
    expect numbers[2 * point].is_near(x, 0.07) and numbers[2 * point + 1].is_near(y, 0.07)
  }
}

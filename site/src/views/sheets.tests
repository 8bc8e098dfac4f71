import test_tabs { css, open_tab }
import ../rules/plan { Plan }
import ../rules/route { Node }
import ../testing/driving { alerts_on, choose, open_with, pieces_on, sheets_of }
import ../testing/plans { crossed, elbow, plan_of }

with test_tabs

// The outer pipe is 90.647 + 10.634 + 70.647 inches long, and the inner one's curve is 6.283".
test "each piece has its name, its length and its marks" {
  tab = sheets_of(elbow(sizes: [:half, :half]))
  expect tab.texts(css("h4 small"))
    == [`14' 3 15/16" in all, on a 4" bender radius`, `13' 11 9/16" in all, on a 4" bender radius`]
  expect pieces_on(tab) == [
    `A1-1 Full 120" 90° right 91 3/8" 30° 94 15/16" 30° 98 7/16" 30°`,
    `A1-2 Cut 51 15/16" Straight, with no bends.`,
    `A2-1 Full 120" 90° right 90 5/8" 90°`,
    `A2-2 Cut 47 9/16" Straight, with no bends.`,
  ]
}

// The first straight is 116", so a whole length would end in the first bend.
fn late_sidestep() -> Plan {
  plan_of([
    Node.box(10.0, 90.0), Node.corner(134.0, 90.0), Node.corner(134.0, 62.0), Node.box(172.0, 62.0),
  ])
}

test "a piece stops short of a bend, and the next says when to roll it over" {
  tab = sheets_of(late_sidestep())
  expect pieces_on(tab) == [
    `A1-1 Cut 114" Straight, with no bends.`,
    `A1-2 Cut 64 9/16" 90° left 2" 90° Roll over, then 90° right 28 5/16" 90°`,
  ]
}

test "the pictures of a piece agree with its marks" {
  tab = sheets_of(late_sidestep())
  expect (tab.attribute(css(".piece:last-child .stick"), "style") else "").contains(
    "width: 53.802%"
  )
  expect (tab.attribute(css(".stick i:last-child"), "style") else "").contains("left: 43.853%")
  shape = tab.attribute(css(".shape path:first-child"), "d") else ""
  expect shape.starts_with("M0 0L2 0L") and shape.ends_with("L40 -28")
}

test "a flagged run's sheet carries its flag" {
  tab = open_tab("/")
  choose(tab, "Plant room, with too many bends")
  tab.click("Bend sheets")
  expect alerts_on(tab) == ["The bends add up to 450°, which is 90° over the limit."]
  expect tab.count(css(".piece")) > 0
}

test "a run that can't be bent gets no marks, and the others keep theirs" {
  tab = sheets_of(plan_of([Node.box(10.0, 10.0), Node.box(50.0, 10.0), Node.box(90.0, 50.0)]))
  expect pieces_on(tab) == [`A1-1 Cut 32" Straight, with no bends.`]
  expect alerts_on(tab) == ["The route turns 45° in Box B. It has to leave square to a wall."]
}

test "with no runs there's nothing to print" {
  tab = sheets_of(plan_of([]))
  expect tab.is_disabled("Print") and tab.has_text(css(".empty"), "nothing to bend yet")
}

test "Delete does nothing while the plan is out of sight" {
  tab = open_with(elbow())
  tab.focus("Bend 1")
  tab.click("Bend sheets")
  tab.press("delete")
  expect tab.is_disabled("Undo")
}

test "the sheets say which way the plan and a roll are seen" {
  tab = sheets_of(elbow())
  expect tab.has_text(css(".how-to"), "The plan is seen from above.")
  expect tab.has_text(
    css(".how-to"),
    "look along the pipe, away from the end that you measured from",
  )
}

test "the title block gives the job's settings" {
  expect sheets_of(elbow()).texts(css(".paper dd")) == ["1 EMT", `2"`, "10'", "360°", "Concentric"]
}

test "a pipe that can't be cut is named, and its run has no marks" {
  var plan = elbow(sizes: [:half, :three])
  plan.crew.stock = 30 * 16
  tab = sheets_of(plan)
  expect alerts_on(tab) == [`Pipe 1 has no place for a coupling within 2' 6" of stock.`]
  expect tab.count(css(".piece")) == 0
}

test "a run that crosses another has its flag on the sheet, and no marks" {
  tab = sheets_of(crossed())
  expect alerts_on(tab)[1..] == ["Leg 6 runs into another part of the route."]
  expect tab.count(css(".piece")) == 0
}

// The straights are 86" and 66", and the curve is 15.708".
test "the sheet goes by the crew's own stock and bender" {
  var plan = elbow()
  plan.crew.stock = 60 * 16
  plan.rack.shoes[:half] = 10 * 16
  tab = sheets_of(plan)
  expect tab.texts(css("h4 small")) == [`13' 11 11/16" in all, on a 10" bender radius`]
  expect pieces_on(tab) == [
    `A1-1 Full 60" Straight, with no bends.`,
    `A1-2 Full 60" 90° right 26" 90°`,
    `A1-3 Cut 47 11/16" Straight, with no bends.`,
  ]
}

test "a piece that's too short for its fittings is flagged above the marks" {
  nodes: List<Node> = [Node.box(20.0, 20.0), Node.corner(39.5, 20.0), Node.box(39.5, 39.5)]
  var plan = plan_of(nodes, sizes: [:three])
  plan.crew.stock = 25 * 16
  tab = sheets_of(plan)
  expect alerts_on(tab)
    == [`Pipe 1 needs a piece under 2" on Leg 2, which is too short for its fittings.`]
  expect pieces_on(tab)[1] == `A1-2 Cut 1/2" Straight, with no bends.`
}

test "a file can't put a 3\" pipe on a 4\" bender" {
  var plan = elbow(sizes: [:three])
  plan.rack.shoes[:three] = 4 * 16
  expect sheets_of(plan).texts(css("h4 small")) == [`13' 10 7/16" in all, on a 13" bender radius`]
}

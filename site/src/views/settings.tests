import test_tabs { BrowserTab, css, open_tab }
import ../rules/plan { Crew, Plan }
import ../testing/driving {
  choose, drag, enter, figures_on, flags_on, open_with, pieces_on, saved_plan, totals_on, unfold,
}
import ../testing/plans { elbow, obstacle, one_shot_through, square_corner, straight }

with test_tabs

fn sizes(tab: BrowserTab) -> List<Text> { saved_plan(tab).rack.pipes.map(pipe => pipe.size.name) }

test "pipes can be added, resized and removed, from one to ten of them" {
  tab = open_with(straight())
  expect tab.is_disabled("Remove pipe 1")
  tab.click("Add a pipe")
  tab.type("Size of pipe 2", `2" EMT`)
  expect tab.is_visible(`2 EMT, 4 7/8" across`)
  tab.click("Add a pipe")
  tab.click("Remove pipe 1")
  expect sizes(tab) == ["two", "two"]
  for _ in 0..8 { tab.click("Add a pipe") }
  expect tab.is_disabled("Add a pipe") and tab.count(css(".tube")) == 10
}

test "a pipe can be moved to another place in the row" {
  tab = open_with(elbow(sizes: [:half, :one, :two]))
  tab.press_in("Move Pipe 1", "space")
  tab.press("down")
  tab.press("space")
  expect sizes(tab) == ["one", "half", "two"]
}

test "the gap moves the pipes apart" {
  tab = open_with(elbow(sizes: [:half, :half]))
  enter(tab, "Gap between pipes", "3 1/2")
  expect tab.value("Gap between pipes") == `3 1/2"`
  expect (tab.attribute(css(".pipe-1 .tube"), "d") else "").starts_with("M25 17.897L")
}

test "a length that can't be used is put back, with a notice" {
  tab = open_with(straight())
  for typed in ["wide", "0", "", "13"] {
    enter(tab, "Gap between pipes", typed)
    expect tab.value("Gap between pipes") == `2"` and tab.is_disabled("Undo")
  }

  expect tab.is_visible("“Gap between pipes” wasn't changed. Enter a length from 1/4\" to 1'.")
}

test "the crew's limit decides which runs are flagged" {
  tab = open_tab("/")
  unfold(tab, "Crew's rules")
  enter(tab, "Degrees in a run", "180")
  expect flags_on(tab) == ["The bends add up to 240°, which is 60° over the limit."]
  enter(tab, "Degrees in a run", "-5")
  expect saved_plan(tab).crew.bend_limit == 180
}

test "the stock length and the bender's radius change the pieces" {
  tab = open_with(elbow())
  unfold(tab, "Crew's rules")
  enter(tab, "Stock length", "5'")
  enter(tab, `1/2" bender radius`, "10")

  // That leaves straights of 86" and 66", and a curve of 15.708".
  expect tab.texts(css(".facts")) == [`1 bend · 3 pieces · longest pipe 13' 11 11/16"`]
}

test "shrinking the ceiling flags what's left outside it, which can be dragged back" {
  tab = open_with(straight())
  unfold(tab, "Ceiling")
  enter(tab, "Ceiling width", "12'")
  expect flags_on(tab) == ["Box B goes through a wall."]
  drag(tab, (220, 100), (120, 100))
  expect flags_on(tab).is_empty()
}

test "a letter that's typed in a field doesn't pick a tool" {
  tab = open_with(straight())
  unfold(tab, "Ceiling")
  enter(tab, "Job name", "box bed")
  expect saved_plan(tab).name == "box bed" and tab.attribute("Move", "aria-pressed") == "true"
}

fn pick_bends(tab: BrowserTab, style: Str) {
  unfold(tab, "Crew's rules")
  tab.type("Bends", style)
}

fn printed_choice(tab: BrowserTab) -> Text { tab.texts(css(".paper > header dl div"))[4] }

fn concentric(plan: Plan) -> Plan {
  Plan { ..plan, crew: Crew { ..plan.crew, bends: :concentric } }
}

test "the choice of one shot is kept after a reload, and is printed at the top of the sheets" {
  tab = open_with(concentric(one_shot_through(square_corner)))
  pick_bends(tab, "One shot")
  tab.reload()
  unfold(tab, "Crew's rules")
  expect tab.value("Bends") == "one_shot"
  tab.click("Bend sheets")
  tab.set_printing(true)
  expect printed_choice(tab) == "Bends One shot"
    and tab.has_text(css(".how-to"), "A bend is one shot")
  expect figures_on(tab) == `111 15/16" 52 7/16" 106 1/16" 49 1/2" 100 1/4" 46 9/16"`
}

test "choosing one shot can bring a clash, which its flag can mend" {
  var plan = one_shot_through([(24, 40), (100, 40), (100, 140)], sizes: [:three_quarters; 6])
  plan.obstacles = [obstacle(:duct, 105, 11, 24, 24)]
  tab = open_with(concentric(plan))
  expect flags_on(tab).is_empty()
  pick_bends(tab, "One shot")
  expect flags_on(tab) == ["Bend 1 runs into Duct 1."]
  tab.click("Steer around Duct 1")
  expect tab.is_visible("Ready to bend") and saved_plan(tab).crew.bends == :one_shot
}

test "one shot keeps the warehouse's saddles and degrees, and one Undo brings back its marks" {
  tab = open_tab("/")
  choose(tab, "Warehouse, with wall-to-wall beams")
  tab.click("Bend sheets")
  before = pieces_on(tab)
  tab.click("Plan")
  pick_bends(tab, "One shot")
  expect tab.is_visible("Ready to bend") and tab.texts(css(".dip")) == [`↓8"`, `↓11"`]
  tab.click("Bend sheets")
  expect totals_on(tab) == ["210° of bend", "270° of bend"]
  expect tab.texts(css(".marks small")).count(angle => angle == "90°") == 6
  expect tab.count(css(".marks li")) == 6 + 3 * 8 and pieces_on(tab) != before
  tab.click("Undo")
  expect pieces_on(tab) == before and printed_choice(tab) == "Bends Concentric"
}

test "a new ceiling starts at concentric, and keeps the crew's other rules" {
  var plan = one_shot_through(square_corner)
  plan.crew.bend_limit = 270
  tab = open_with(plan)
  choose(tab, "New ceiling")
  tab.click("Replace it")
  expect saved_plan(tab).crew == Crew { bend_limit: 270, bends: :concentric }
}

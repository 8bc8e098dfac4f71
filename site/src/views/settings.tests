import test_tabs { BrowserTab, css, open_tab }
import ../testing/driving { drag, enter, flags_on, open_with, saved_plan, unfold }
import ../testing/plans { elbow, straight }

with test_tabs

fn sizes(tab: BrowserTab) -> List<Text> { saved_plan(tab).rack.pipes.map(pipe => pipe.size.name) }

test "pipes can be added, resized and removed, from one to ten of them" {
  tab = open_with(straight())
  expect tab.is_disabled("Remove pipe 1")
  tab.click("Add a pipe")
  tab.type("Size of pipe 2", `2" EMT`)
  expect tab.is_visible(`2 EMT, 4 7/8" across`)
  tab.click("Add a pipe")
  tab.click("Remove pipe 1")
  expect sizes(tab) == ["two", "two"]
  for _ in 0..8 { tab.click("Add a pipe") }
  expect tab.is_disabled("Add a pipe") and tab.count(css(".tube")) == 10
}

test "a pipe can be moved to another place in the row" {
  tab = open_with(elbow(sizes: [:half, :one, :two]))
  tab.press_in("Move Pipe 1", "space")
  tab.press("down")
  tab.press("space")
  expect sizes(tab) == ["one", "half", "two"]
}

test "the gap moves the pipes apart" {
  tab = open_with(elbow(sizes: [:half, :half]))
  enter(tab, "Gap between pipes", "3 1/2")
  expect tab.value("Gap between pipes") == `3 1/2"`
  expect (tab.attribute(css(".pipe-1 .tube"), "d") else "").starts_with("M25 17.897L")
}

test "a length that can't be used is put back, with a notice" {
  tab = open_with(straight())
  for typed in ["wide", "0", "", "13"] {
    enter(tab, "Gap between pipes", typed)
    expect tab.value("Gap between pipes") == `2"` and tab.is_disabled("Undo")
  }

  expect tab.is_visible("“Gap between pipes” wasn't changed. Enter a length from 1/4\" to 1'.")
}

test "the crew's limit decides which runs are flagged" {
  tab = open_tab("/")
  unfold(tab, "Crew's rules")
  enter(tab, "Degrees in a run", "180")
  expect flags_on(tab) == ["The bends add up to 240°, which is 60° over the limit."]
  enter(tab, "Degrees in a run", "-5")
  expect saved_plan(tab).crew.bend_limit == 180
}

test "the stock length and the bender's radius change the pieces" {
  tab = open_with(elbow())
  unfold(tab, "Crew's rules")
  enter(tab, "Stock length", "5'")
  enter(tab, `1/2" bender radius`, "10")

  // That leaves straights of 86" and 66", and a curve of 15.708".
  expect tab.texts(css(".facts")) == [`1 bend · 3 pieces · longest pipe 13' 11 11/16"`]
}

test "shrinking the ceiling flags what's left outside it, which can be dragged back" {
  tab = open_with(straight())
  unfold(tab, "Ceiling")
  enter(tab, "Ceiling width", "12'")
  expect flags_on(tab) == ["Box B goes through a wall."]
  drag(tab, (220, 100), (120, 100))
  expect flags_on(tab).is_empty()
}

test "a letter that's typed in a field doesn't pick a tool" {
  tab = open_with(straight())
  unfold(tab, "Ceiling")
  enter(tab, "Job name", "box bed")
  expect saved_plan(tab).name == "box bed" and tab.attribute("Move", "aria-pressed") == "true"
}

import test_tabs { css }
import ../rules/plan { Plan }
import ../rules/rack { Rack }
import ../testing/driving { enter, open_with, saved_plan, saved_route }
import ../testing/plans { elbow, in_one_shot, obstacle, through, two_ducts }

with test_tabs

test "an obstacle's place and size can be typed" {
  tab = open_with(two_ducts())
  tab.focus("Duct 1")
  expect ["From left", "From top", "Width", "Depth"].map(it => tab.value(it))
    == [`10"`, `1' 8"`, `2' 6"`, `3' 4"`]
  for (field, text) in [("From left", "5'"), ("From top", "3"), ("Width", "1' 2"), ("Depth", "7")] {
    enter(tab, field, text)
  }

  expect saved_plan(tab).obstacles[0] == obstacle(:duct, 60, 3, 14, 7)
}

test "a box can be placed to a fraction of an inch, and its corner follows" {
  tab = open_with(elbow())
  tab.focus("Box B")
  expect tab.texts(css(".measure")) == [`8" square, measured to its center`]
  enter(tab, "From left", `12' 6 1/2"`)
  expect saved_route(tab) == "[20 20] (150.5 20) [150.5 100]"
}

test "a one-shot bend shows the inside pipe's own radius" {
  tab = open_with(in_one_shot(elbow(sizes: [:two, :half])))
  tab.focus("Bend 1")
  expect tab.texts(css(".measure")) == [`90° right, with a radius of 4" on the inside pipe`]
}

// The large pipe on the outside sets the radius, which leaves 8.897" for the small one.
test "a bend shows its angle and radius, and can become a box" {
  tab = open_with(elbow(sizes: [:three, :half]))
  tab.focus("Bend 1")
  expect tab.texts(css(".measure")) == [`90° right, with a radius of 8 7/8" on the inside pipe`]
  tab.click("Make it a box")
  tab.focus("Box C")
  tab.click("Remove Box C")
  expect saved_route(tab) == "[20 20] [120 20]" and tab.is_visible("Nothing selected")
}

test "a bend to the left has pipe 1 on its inside" {
  plan = through([(24, 124), (124, 124), (124, 24)], sizes: [:half, :three])
  (job, radius) = each((plan, `7 7/8"`), (in_one_shot(plan), `4"`))
  tab = open_with(Plan { ..job, rack: Rack { ..job.rack, gap: 3 * 16 } })
  tab.focus("Bend 1")
  expect tab.texts(css(".measure")) == ["90° left, with a radius of {radius} on the inside pipe"]
}

test "a leg shows its length, and can take a box" {
  tab = open_with(elbow())
  tab.focus("Leg 2")
  expect tab.texts(css(".measure")) == [`6' 8" from point to point`]
  tab.click("Add a box here")
  expect saved_route(tab) == "[20 20] (120 20) [120 60] [120 100]"
}

test "a duct can be resized with only the keyboard" {
  tab = open_with(two_ducts())
  tab.press_in("Duct 2", "enter")
  for _ in 0..4 { tab.press("tab") }
  expect tab.is_visible("Remove Duct 2") and tab.is_focused("Width")
}

test "Enter and Tab lead from every kind of part to its own controls" {
  (part, control) = each(
    ("Duct 1", "Remove Duct 1"),
    ("Leg 1", "Add a box here"),
    ("Bend 1", "Make it a box"),
    ("Box A", "Remove Box A"),
  )
  tab = open_with(Plan { ..two_ducts(), route: elbow().route })
  tab.press_in(part, "enter")
  tab.press("tab")
  expect tab.is_visible(control) and tab.is_focused(control)
}

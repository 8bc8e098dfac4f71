import test_tabs { css }
import ../rules/route { Node }
import ../testing/driving { open_with, start_drag }
import ../testing/plans { crossed, plan_of, straight }

with test_tabs

test "the strip shows the pieces of the run that's selected" {
  tab = open_with(plan_of([Node.box(10.0, 10.0), Node.box(188.0, 10.0), Node.box(188.0, 90.0)]))
  expect tab.is_visible("Run A–B, laid straight") and tab.texts(css(".length")) == [`120"`, `50"`]
  tab.focus("Leg 2")
  expect tab.is_visible("Run B–C, laid straight") and tab.texts(css(".length")) == [`72"`]
}

test "the strip follows a drag before the drag ends" {
  tab = open_with(straight())
  start_drag(tab, (220, 100), (250, 100))
  expect tab.texts(css(".length")) == [`120"`, `102"`]
}

test "the strip has no pieces for a run that crosses another" {
  tab = open_with(crossed())
  tab.focus("Leg 6")
  expect tab.is_visible("Run B–C, laid straight") and tab.count(css(".length")) == 0
}

// What's typed for a part goes to that part and no other, or else a notice says that it didn't.
import test_tabs { BrowserTab, css }
import ../driving { open_with, saved_plan, tap_at }
import ../rules/plan { Plan }
import ../rules/plans { beam_at, obstacle, plan_of }
import ../rules/route { Node }

with test_tabs

const hang = "Hangs below the largest pipe's top"

fn under_a_beam() -> Plan {
  Plan {
    ..plan_of([Node.box(24.0, 100.0), Node.box(336.0, 100.0)], sizes: [:three_quarters; 3]),
    obstacles: [beam_at(170), obstacle(:duct, 260, 150, 30, 40)],
  }
}

fn with_hang_typed(text: Str) -> BrowserTab {
  tab = open_with(under_a_beam())
  tap_at(tab, 175, 40)
  tab.tap(hang)
  tab.type(hang, text)
  tab
}

test "a tap on the ceiling, a leg or another obstacle keeps a hang that was being typed" {
  (x, y, heading) = each((80, 180, "Nothing selected"), (80, 100, "Leg 1"), (275, 170, "Duct 1"))
  tab = with_hang_typed("11")
  tap_at(tab, x, y)
  expect tab.texts(css("#selection h2")) == [heading]
  tab.reload()
  expect saved_plan(tab).obstacles == [beam_at(170, hang: 11), under_a_beam().obstacles[1]]
  tab.click("Bend sheets")
  expect tab.has_text(css(".saddles"), `12" drop at 30° under Beam 1`)
}

test "a hang that a tap ends is refused with the usual notice" {
  tab = with_hang_typed("59")
  tap_at(tab, 80, 180)
  expect saved_plan(tab) == under_a_beam()
  expect tab.is_visible("“{hang}” wasn't changed. Enter a length from 1/4\" to 4'.")
}

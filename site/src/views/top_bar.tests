import json
import test_tabs { BrowserTab, css, open_blank_tab, open_tab }
import ../driving { choose, open_with, saved_plan }
import ../rules/plans { elbow, straight }

with test_tabs

fn open_file(tab: BrowserTab, text: Str) {
  tab.add_file("job.json", "application/json", text.bytes)
  tab.type(css("input[type=file]"), "job.json")
}

test "a job that's saved as a file opens the same in another browser" {
  var plan = elbow(sizes: [:one, :two])
  plan.rack.shoes[:one] = 100
  tab = open_with(plan)
  choose(tab, "Save as a file")
  expect tab.downloads().map(file => file.name) == ["Test.conduit.json"]

  other = open_tab("/", browser: "tablet")
  open_file(other, tab.downloads()[0].text())
  expect saved_plan(other) == plan
  expect other.is_visible("Opened “Test”. Undo brings back “Workshop feeders”.")
}

test "a damaged file is refused, and the plan stays" {
  good = json.encode(elbow(sizes: [:one, :two]))
  for text in [
    "",
    "[]",
    good.replace(`"id":1`, `"id":0`),
    good.replace(`"box"`, `"corner"`),
    good.replace(`"stock":1920`, `"stock":0`),
  ] {
    tab = open_with(elbow())
    open_file(tab, text)
    expect tab.is_visible("That file isn't a job that this page saved.")
      and saved_plan(tab) == elbow()
  }
}

test "a slip in the Job menu doesn't lose the job at the next reload" {
  tab = open_with(elbow())
  choose(tab, "New ceiling")
  tab.reload()
  expect saved_plan(tab) == elbow()
}

test "however a job is replaced, it stays until the person agrees" {
  (way, answer) = (each("New ceiling", "Workshop feeders", "a file"), each("Cancel", "Replace it"))
  tab = open_with(elbow())
  if way == "a file" { open_file(tab, json.encode(straight())) } else { choose(tab, way) }
  expect saved_plan(tab) == elbow() and tab.is_visible("Replace “Test”?")
  tab.click(answer)
  expect (saved_plan(tab) == elbow()) == (answer == "Cancel")
}

test "a sample is someone's work once it has been changed, and not before" {
  tab = open_tab("/")
  choose(tab, "Corridor, with ducts in the way")
  tab.click("Add a pipe")
  choose(tab, "Corridor, with ducts in the way")
  expect tab.is_visible("Replace “Corridor”?") and saved_plan(tab).rack.pipes.size == 7
}

test "a saved plan that can't be read is reported" {
  tab = open_blank_tab()
  tab.store(:local, "plan", "nonsense")
  tab.visit("/")
  expect tab.is_visible("The plan that was saved here couldn't be read, so this is a sample.")
}

test "the help lists the shortcuts, and they're off while it's open" {
  tab = open_with(elbow())
  tab.focus("Bend 1")
  tab.click("Help")
  expect tab.has_text(css("dialog"), "Draw a beam")
  tab.press("delete")
  tab.click("Close")
  expect tab.count(css("dialog")) == 0 and tab.is_disabled("Undo")
}

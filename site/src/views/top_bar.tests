import json
import test_tabs { BrowserTab, css, open_blank_tab, open_tab }
import ../testing/driving { alerts_on, choose, open_with, pieces_on, saved_plan }
import ../testing/plans { elbow, obstacle, one_shot_through, square_corner, straight, under }

with test_tabs

fn open_file(tab: BrowserTab, text: Str) {
  tab.add_file("job.json", "application/json", text.bytes)
  tab.type(css("input[type=file]"), "job.json")
}

test "a job that's saved as a file opens the same in another browser" {
  var plan = elbow(sizes: [:one, :two])
  plan.rack.shoes[:one] = 100
  tab = open_with(plan)
  choose(tab, "Save as a file")
  expect tab.downloads().map(file => file.name) == ["Test.conduit.json"]

  other = open_tab("/", browser: "tablet")
  open_file(other, tab.downloads()[0].text())
  expect saved_plan(other) == plan
  expect other.is_visible("Opened “Test”. Undo brings back “Workshop feeders”.")
}

test "a damaged file is refused, and the plan stays" {
  good = json.encode(elbow(sizes: [:one, :two]))
  for text in [
    "",
    "[]",
    good.replace(`"id":1`, `"id":0`),
    good.replace(`"box"`, `"corner"`),
    good.replace(`"stock":1920`, `"stock":0`),
  ] {
    tab = open_with(elbow())
    open_file(tab, text)
    expect tab.is_visible("That file isn't a job that this page saved.")
      and saved_plan(tab) == elbow()
  }
}

test "a file keeps how each obstacle is passed, and is refused if one hangs 0 or over 4'" {
  var plan = elbow()
  plan.obstacles = [under(obstacle(:beam, 200, 0, 10, 216), angle: :sixty)]
  (hang, is_taken) = each((112, true), (0, false), (769, false))
  tab = open_tab("/")
  choose(tab, "Corridor, with ducts in the way")
  open_file(tab, json.encode(plan).replace(`"hang":112`, "\"hang\":{hang}"))
  expect (saved_plan(tab) == plan) == is_taken
  expect tab.is_visible("That file isn't a job that this page saved.") != is_taken
}

test "a job from before anything could be gone under opens with its clash and its marks" {
  tab = open_blank_tab()
  tab.store(
    :local,
    "plan",
    `{"name":"Test","rack":{"pipes":[{"id":0,"size":"half"}],"gap":32,"shoes":[]},`
      + `"route":{"nodes":[{"at":{"x":20,"y":20},"kind":"box"},`
      + `{"at":{"x":120,"y":20},"kind":"corner"},{"at":{"x":120,"y":100},"kind":"box"}]},`
      + `"obstacles":[{"kind":"beam","x":960,"y":0,"width":160,"depth":3456}],`
      + `"ceiling":{"width":5760,"depth":3456},"crew":{"stock":1920,"bend_limit":360,"margin":32}}`,
  )
  tab.visit("/")
  tab.click("Bend sheets")
  expect alerts_on(tab) == ["Leg 1 runs into Beam 1."]
  expect pieces_on(tab)
    == [`A1-1 Full 120" 90° right 92" 90°`, `A1-2 Cut 50 5/16" Straight, with no bends.`]
}

test "a slip in the Job menu doesn't lose the job at the next reload" {
  tab = open_with(elbow())
  choose(tab, "New ceiling")
  tab.reload()
  expect saved_plan(tab) == elbow()
}

test "however a job is replaced, it stays until the person agrees" {
  (way, answer) = (each("New ceiling", "Workshop feeders", "a file"), each("Cancel", "Replace it"))
  tab = open_with(elbow())
  if way == "a file" { open_file(tab, json.encode(straight())) } else { choose(tab, way) }
  expect saved_plan(tab) == elbow() and tab.is_visible("Replace “Test”?")
  tab.click(answer)
  expect (saved_plan(tab) == elbow()) == (answer == "Cancel")
}

test "a sample is someone's work once it has been changed, and not before" {
  tab = open_tab("/")
  choose(tab, "Corridor, with ducts in the way")
  tab.click("Add a pipe")
  choose(tab, "Corridor, with ducts in the way")
  expect tab.is_visible("Replace “Corridor”?") and saved_plan(tab).rack.pipes.size == 7
}

test "a saved plan that can't be read is reported" {
  tab = open_blank_tab()
  tab.store(:local, "plan", "nonsense")
  tab.visit("/")
  expect tab.is_visible("The plan that was saved here couldn't be read, so this is a sample.")
}

test "the help lists the shortcuts, and they're off while it's open" {
  tab = open_with(elbow())
  tab.focus("Bend 1")
  tab.click("Help")
  expect tab.has_text(css("dialog"), "Draw a beam")
  tab.press("delete")
  tab.click("Close")
  expect tab.count(css("dialog")) == 0 and tab.is_disabled("Undo")
}

test "a job that was saved before there was a choice of bends is concentric" {
  older = json.encode(one_shot_through(square_corner)).replace(`,"bends":"one_shot"`, "")
  expect not older.contains("bends")
  tab = open_blank_tab()
  tab.store(:local, "plan", older)
  tab.visit("/")
  tab.click("Bend sheets")
  expect [1, 2, 3].map(pipe => tab.count(css(".pipe-{pipe} .marks li"))) == [4, 3, 1]
}

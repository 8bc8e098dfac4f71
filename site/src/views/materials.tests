import test_tabs { css }
import ../rules/route { Node }
import ../testing/driving { alerts_on, open_with }
import ../testing/plans { across, beam_at, crossed, elbow, plan_of }

with test_tabs

// The boxes are 12" square, so each pipe is 170" and then 40" long.
test "the order counts lengths, couplings and connectors for each size, and uses the offcuts" {
  nodes: List<Node> = [Node.box(10.0, 10.0), Node.box(192.0, 10.0), Node.box(192.0, 62.0)]
  tab = open_with(plan_of(nodes, sizes: [:one, :half, :half]))
  tab.click("Materials")
  expect tab.texts(css(".order td")) == [`1/2"`, "4", "2", "8", `1"`, "2", "1", "4"]
  expect tab.texts(css("ol li")) == [
    `A2-1 120"`,
    `A3-1 120"`,
    `A2-2 50" A3-2 50"`,
    `B2-1 40" B3-1 40"`,
    `A1-1 120"`,
    `A1-2 50" B1-1 40"`,
  ]
  expect tab.texts(css(".boxes td"))[8..] == ["C", `12" × 12"`, "16'", `5' 2"`]
  expect tab.count(css(".alert")) == 0
}

test "a run that can't be bent is left out, and the page says so" {
  tab = open_with(plan_of([Node.box(10.0, 10.0), Node.box(50.0, 10.0), Node.box(90.0, 50.0)]))
  tab.click("Materials")
  expect alerts_on(tab) == ["Run B–C can't be bent yet, so its pipe isn't counted here."]
  expect tab.texts(css(".order td")) == [`1/2"`, "1", "0", "2"]
}

test "a flagged run is counted, with a warning" {
  var plan = elbow()
  plan.crew.bend_limit = 45
  tab = open_with(plan)
  tab.click("Materials")
  expect alerts_on(tab) == ["Run A–B is flagged, so these amounts may change."]
  expect tab.texts(css(".order td")) == [`1/2"`, "2", "1", "2"]
}

test "a run that crosses another is left out of the order" {
  tab = open_with(crossed())
  tab.click("Materials")
  expect tab.count(css(".alert")) == 2 and tab.texts(css(".order td")) == [`3/4"`, "0", "0", "0"]
}

test "the order is in the crew's own stock" {
  var plan = elbow()
  plan.crew.stock = 60 * 16
  tab = open_with(plan)
  tab.click("Materials")
  expect tab.texts(css(".order td")) == [`1/2"`, "3", "2", "2"]
  expect tab.texts(css("ol li")) == [`A1-1 60"`, `A1-2 60"`, `A1-3 50 5/16"`]
}

// Straight across, the pipe would be 118" and take one length. The saddle adds 4 1/16".
test "a saddle lengthens the pipe, and one that doesn't fit leaves its run out" {
  tab = open_with(across(150, [beam_at(80)]))
  tab.click("Materials")
  expect tab.texts(css(".order td")) == [`3/4"`, "2", "1", "2"]
  expect tab.texts(css("ol li")) == [`A1-1 110 1/16"`, `A1-2 12"`]
  crowded = open_with(across(150, [beam_at(44)]))
  crowded.click("Materials")
  expect crowded.texts(css(".order td")) == [`3/4"`, "0", "0", "0"]
}

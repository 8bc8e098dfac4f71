fn zigzag() -> Route {
  Route {
    nodes: [
      Node.box(0.0, 0.0),
      Node.corner(100.0, 0.0),
      Node.corner(150.0, -50.0),
      Node.box(200.0, -50.0),
      Node.corner(200.0, 100.0),
      Node.box(0.0, 100.0),
    ],
  }
}

test "boxes divide the route into lettered runs" {
  expect zigzag().runs() == [Run { from: 0, to: 3 }, Run { from: 3, to: 5 }]
  expect zigzag().runs().map(run => zigzag().run_name(run)) == ["A–B", "B–C"]
}

test "left and right bends add up, and a turn inside a box doesn't count" {
  expect List.filled_by(6, node => zigzag().turn(node)) == [0, -450, 450, 900, 900, 0]
  expect zigzag().runs().map(run => zigzag().bend_in(run)) == [900, 900]
}

test "a route with fewer than two boxes has no runs" {
  expect Route {}.runs().is_empty()
  expect Route { nodes: [Node.box(0.0, 0.0)] }.runs().is_empty()
}

test "the boxes' letters go on after Z" {
  route = Route { nodes: List.filled_by(most_nodes, i => Node.box(F64(i), 0.0)) }
  expect [25, 26, 27, 119].map(node => route.box_name(node)) == ["Z", "AA", "AB", "DP"]
}

test "a route has to start and end at a box, and stay within reach" {
  expect Route.of([Node.box(0.0, 0.0), Node.corner(9.0, 0.0)]) is none
  expect Route.of([Node.corner(0.0, 0.0), Node.box(9.0, 0.0)]) is none
  expect Route.of([Node.box(F64.nan(), 0.0)]) is none
  expect Route.of([Node.box(0.0, 1e9)]) is none
}

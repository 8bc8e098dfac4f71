test "the group is centered on the route, with the same gap between pipes of any size" {
  rack = Rack.of([:half, :two, :one])
  expect rack.width() == 7_060 + 21_970 + 11_630 + 2 * 20_000
  expect rack.lanes().map(lane => lane.offset) == [-36_800, -2_285, 34_515]
}

test "the group's half width and its largest pipe go by all of its sizes" {
  rack = Rack.of([:half, :two, :one])
  expect rack.half_width().is_near(4.033, 1e-9) and rack.largest_diameter() == 21_970
}

test "the pipe on the inside sets the radius when the pipes are alike" {
  lanes = Rack.of([:half, :half, :half]).lanes()
  radius = turning_radius(lanes, :right)
  expect lanes.map(lane => lane.radius(radius, :right)) == [94_120, 67_060, 40_000]
}

test "a large pipe on the outside can set the radius" {
  lanes = Rack.of([:three, :half]).lanes()
  radius = turning_radius(lanes, :right)
  expect lanes.map(lane => lane.radius(radius, :right)) == [130_000, 88_970]
}

test "the crew's own bender takes the place of the code's radius" {
  var rack = Rack.of([:half])
  rack.shoes[:half] = 5 * inch
  expect turning_radius(rack.lanes(), :left) == 50_000
}

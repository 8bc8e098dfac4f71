import ../testing/plans { plan_of }
import ./length { inch }
import ./route { Node, Run }
import ./track { Track }

// The straights are 100", 20" and 60" long, and each bend takes 6.283".
fn staircase() -> Pipe {
  plan = plan_of([
    Node.box(0.0, 0.0),
    Node.corner(108.0, 0.0),
    Node.corner(108.0, 28.0),
    Node.box(176.0, 28.0),
  ])
  Pipe.along(Track.of(plan, Run { from: 0, to: 3 }), plan.rack.lanes()[0], plan.crew.margin)
}

test "marks are measured from the start of their own piece" {
  [first, second] = cut_up(staircase(), Crew {}) else panic("it takes two pieces")
  expect (first.length(), second.length()) == (120 * inch, 72 * inch + 9)
  expect first.steps() == [
    Step {
      angle: 900,
      direction: :right,
      roll: none,
      marks: [Shot { at: 100 * inch, angle: 900 }],
    },
  ]
  expect second.steps() == [
    Step {
      angle: 900,
      direction: :left,
      roll: none,
      marks: [Shot { at: 6 * inch + 5, angle: 900 }],
    },
  ]
}

test "a piece is rolled over between a right bend and a left one" {
  [piece] = cut_up(staircase(), Crew { stock: 240 * inch }) else panic("it takes one piece")
  expect piece.steps().map(step => step.roll) == [none, Roll.over]
}

test "between a sideways bend and a downward one, a piece is rolled a quarter turn" {
  expect roll_between(:right, :down) == Roll.counterclockwise
  expect roll_between(:left, :down) == Roll.clockwise
  expect roll_between(:down, :right) == Roll.clockwise
  expect roll_between(:up, :up) is none
}

test "there are no pieces if the bends and their margins are longer than the stock" {
  expect cut_up(staircase(), Crew { stock: 24 * inch, margin: 12 * inch }).is_empty()
}

// The corner is 7.97°, and is printed as 8°. On a 48" radius that's 6.702" of curve, which from the
// mark at 92 11/16" ends at 99.39". So a coupling needs 101.39", and a sixteenth less won't do.
test "a coupling keeps its margin from the curve as it's printed, and not as it's drawn" {
  var plan = plan_of([Node.box(20.0, 20.0), Node.corner(120.0, 20.0), Node.box(220.0, 34.0)])
  plan.rack.shoes[:half] = 48 * inch
  pipe = Pipe.along(Track.of(plan, Run { from: 0, to: 2 }), plan.rack.lanes()[0], plan.crew.margin)
  expect pipe.bends[0].shots == [Shot { at: 92 * inch + 11, angle: 80 }]
  expect cut_up(pipe, Crew { stock: 101 * inch + 7 })[0].to == 101 * inch + 7
  expect cut_up(pipe, Crew { stock: 101 * inch + 6 })[0].to == 90 * inch + 11
}

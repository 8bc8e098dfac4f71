import ./length { inch }
import ./plans { plan_of }
import ./route { Node, Run }
import ./track { Track }

// The straights are 100", 20" and 60" long, and each bend takes 6.283".
fn staircase() -> Pipe {
  plan = plan_of([
    Node.box(0.0, 0.0),
    Node.corner(108.0, 0.0),
    Node.corner(108.0, 28.0),
    Node.box(176.0, 28.0),
  ])
  Pipe.along(Track.of(plan, Run { from: 0, to: 3 }), plan.rack.lanes()[0])
}

test "marks are measured from the start of their own piece" {
  [first, second] = cut_up(staircase(), Crew {}) else panic("it takes two pieces")
  expect (first.length(), second.length()) == (120 * inch, 72 * inch + 9)
  expect first.steps() == [
    Step {
      angle: 900,
      side: :right,
      is_rolled: false,
      marks: [Shot { at: 100 * inch, angle: 900 }],
    },
  ]
  expect second.steps() == [
    Step {
      angle: 900,
      side: :left,
      is_rolled: false,
      marks: [Shot { at: 6 * inch + 5, angle: 900 }],
    },
  ]
}

test "a piece is rolled over between a right bend and a left one" {
  [piece] = cut_up(staircase(), Crew { stock: 240 * inch }) else panic("it takes one piece")
  expect piece.steps().map(step => step.is_rolled) == [false, true]
}

test "there are no pieces if the bends and their margins are longer than the stock" {
  expect cut_up(staircase(), Crew { stock: 24 * inch, margin: 12 * inch }).is_empty()
}

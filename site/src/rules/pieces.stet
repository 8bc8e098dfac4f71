// The pieces that a pipe is cut into, and the pencil marks on each.
import ./bending { Bend, Pipe, Shot }
import ./cutting { cut }
import ./length { Sixteenths, Tenths }
import ./plan { Crew }
import ./track { Direction }

part proofs/pieces

// `from` and `to` are measured along the whole pipe. A coupling joins each piece to the next.
pub data Piece { from: Sixteenths, to: Sixteenths, bends: List<Bend> }

pub fn Piece.length(self) -> Sixteenths { @to - @from }

// The pieces make up the whole pipe, and none is longer than the stock.
pub spec fn covers(pieces: [Piece], pipe: Pipe, crew: Crew) -> Bool {
  pieces.size >= 1
    and pieces[0].from == 0
    and pieces[pieces.size - 1].to == pipe.length
    and (every i in 1..pieces.size { pieces[i].from == pieces[i - 1].to })
    and every piece in pieces { 0 < piece.to - piece.from <= crew.stock }
}

// Every coupling is outside every bend, by at least the crew's margin.
pub spec fn spares_the_bends(pieces: [Piece], pipe: Pipe, crew: Crew) -> Bool {
  every i in 1..pieces.size {
    every bend in pipe.bends {
      pieces[i].from + crew.margin <= bend.span.from or bend.span.to + crew.margin <= pieces[i].from
    }
  }
}

// Every shot is wholly on the piece that lists it, and the crew's margin from any coupling at its
// ends.
pub spec fn holds_its_marks(piece: Piece, pipe: Pipe, crew: Crew) -> Bool {
  first = if piece.from == 0 { 0 } else { piece.from + crew.margin }
  last = if piece.to == pipe.length { piece.to } else { piece.to - crew.margin }
  every bend in piece.bends {
    every shot in bend.shots { shot.is_between(first, last, pipe.lane.shoe) }
  }
}

pub spec fn total_angle(bends: [Bend]) -> Int { bends.sum(bend => bend.angle) }

// Returns no pieces if some stock length of the pipe has no place for a coupling.
pub fn cut_up(pipe: Pipe, crew: Crew) -> List<Piece> {
  require pipe.length > 0
  require pipe.bends.all(bend => 0 <= bend.span.from <= bend.span.to < pipe.length)
  claim result.is_empty() or (covers(result, pipe, crew) and spares_the_bends(result, pipe, crew))
  claim if result.is_empty() {
    cutting.is_hopeless(pipe.length, pipe.bends.map(bend => bend.span), crew.stock, crew.margin)
  }

  // No bend is left off the piece that it's on.
  claim every piece in result {
    every bend in pipe.bends {
      piece.bends.has(bend) == (piece.from <= bend.span.from < piece.to)
    }
  }

  claim every piece in result { holds_its_marks(piece, pipe, crew) }
  claim result.is_empty()
    or result.sum(piece => total_angle(piece.bends)) == total_angle(pipe.bends)

  spans = pipe.bends.map(bend => bend.span)
  ends = cut(pipe.length, spans, crew.stock, crew.margin) else return []
  pieces = List.filled_by(ends.size - 1, i => piece_between(pipe, ends[i], ends[i + 1]))
  proof angles_add_up(pieces, pipe.bends)
  proof filter_all(pipe.bends, bend => 0 <= bend.span.from < pipe.length)
  pieces
}

fn piece_between(pipe: Pipe, from: Sixteenths, to: Sixteenths) -> Piece {
  Piece { from, to, bends: pipe.bends.filter(bend => from <= bend.span.from < to) }
}

// How a piece is turned in the bender, as seen looking along it away from the end that's measured
// from. `hours` is how far that is clockwise.
pub table Roll     | hours: Int {
  clockwise        | 3
  over             | 6
  counterclockwise | 9
}

table roll_between(last: Direction, next: Direction) -> Roll? {
  :left  | :down  => :clockwise
  :down  | :right => :clockwise
  :right | :up    => :clockwise
  :up    | :left  => :clockwise
  :right | :down  => :counterclockwise
  :down  | :left  => :counterclockwise
  :left  | :up    => :counterclockwise
  :up    | :right => :counterclockwise
  :left  | :right => :over
  :right | :left  => :over
  :up    | :down  => :over
  :down  | :up    => :over
  _      | _      => none
}

// One bend, as it's printed. Its marks are measured from the start of the piece, which is rolled
// first if the bend before it went another way.
pub data Step { angle: Tenths, direction: Direction, roll: Roll?, marks: List<Shot> }

// A bender always pulls the same way. So the roll has to bring the side of the pipe that this bend
// goes toward round to where the last one's was.
spec fn Step.is_rolled_from(self, last: Direction) -> Bool {
  if @roll is some(roll) {
    (@direction.hour + roll.hours) % 12 == last.hour % 12
  } else {
    @direction == last
  }
}

pub fn Piece.steps(self) -> List<Step> {
  claim result.size == @bends.size
  claim every i, step in result {
    step.angle == @bends[i].angle
      and step.direction == @bends[i].direction
      and step.marks.size == @bends[i].shots.size
  }

  claim every i, step in result {
    every k, mark in step.marks {
      mark.at + @from == @bends[i].shots[k].at and mark.angle == @bends[i].shots[k].angle
    }
  }

  claim every i, step in result {
    if i == 0 { step.roll is none } else { step.is_rolled_from(result[i - 1].direction) }
  }

  // No step and no mark is for 0°.
  claim every step in result {
    step.angle > 0 and every mark in step.marks { mark.angle > 0 }
  }

  // The printed shots add up to the printed angles, and those to the piece's share of the run's
  // total.
  claim every step in result { step.marks.sum(mark => mark.angle) == step.angle }
  claim result.sum(step => step.angle) == total_angle(@bends)

  List.filled_by(@bends.size, i => Step {
    angle: @bends[i].angle,
    direction: @bends[i].direction,
    roll: if i == 0 { none } else { roll_between(@bends[i - 1].direction, @bends[i].direction) },
    marks: @bends[i].shots.map(shot => Shot { ..shot, at: shot.at - @from }),
  })
}

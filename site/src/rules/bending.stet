// The bends that take one pipe along its course, with the pencil mark and the angle of each shot.
import ./course { Course, Sweep }
import ./cutting { Span }
import ./length { Sixteenths, Tenths, from_inches, slack_degrees }
import ./plan { Margin }
import ./rack { Fine, Lane, fine_to_inches, sixteenth }
import ./track { Direction, Track, Turn, total_turn }

// `at` is where the shot's curve starts, measured from the start of the whole pipe.
pub data Shot { at: Sixteenths, angle: Tenths }

pub type Bend {
  // The number of the track's turn that it makes.
  pub readonly turn: Int,
  // What couplings are kept off: that turn's sweep, and all that's bent by the printed marks.
  pub readonly span: Span,
  pub readonly direction: Direction,
  pub readonly angle: Tenths,
  pub readonly radius: Fine,
  pub readonly shots: List<Shot>,
}
  claim @shots.sum(shot => shot.angle) == @angle
  // Nobody can bend 0°.
  claim @angle > 0 and every shot in @shots { shot.angle > 0 }

// One pipe from box to box, before it's cut. It has a bend for each of the track's turns, but for
// any that round to 0°.
pub type Pipe {
  pub readonly lane: Lane,
  pub readonly length: Sixteenths,
  pub readonly bends: List<Bend>,
  pub readonly course: Course,
}
  // Couplings are kept clear of the spans, so a span has to hold all that's bent by its marks.
  claim every bend in @bends {
    every shot in bend.shots { shot.is_between(bend.span.from, bend.span.to, @lane.shoe) }
  }

// Whether the whole of the shot's curve is between two places on the pipe, when it's made on a
// bender of radius `shoe`. The curve is shoe × angle × π / 180° long, and 355 / 113 is just over π.
pub spec fn Shot.is_between(self, from: Int, to: Int, shoe: Int) -> Bool {
  from <= @at <= to and shoe * @angle * 355 <= (to - @at) * 625 * 1800 * 113
}

// Where the shot's curve ends, rounded up.
fn Shot.end(self, shoe: Fine) -> Sixteenths {
  require shoe >= 0 and @angle >= 0
  claim @is_between(@at, result, shoe)

  @at + (shoe * @angle * 355).ceil_div(113 * 1800 * sixteenth)
}

// The pipe has each of the track's bends. A concentric curve is at the pipe's own distance from
// that curve's center. Any other bend is on the pipe's own bender, and is one shot if it's 90° or
// less.
pub spec fn Pipe.follows(self, track: Track) -> Bool {
  are_made(@bends, track.turns.filter(turn => turn.is_bend()), @lane)
}

spec fn are_made(bends: [Bend], turns: [Turn], lane: Lane) -> Bool {
  bends.size == turns.size and every i, turn in turns { bends[i].makes(turn, lane) }
}

spec fn Bend.makes(self, turn: Turn, lane: Lane) -> Bool {
  match turn {
    :sideways(curve) => @angle == curve.angle.abs()
      and @direction == (if curve.side() == :left { :left } else { :right })
      and match curve.style {
        :concentric => @radius == lane.radius(curve.radius, curve.side())
        :one_shot => @radius == lane.shoe and (@shots.size == 1) == (@angle <= 900)
      }
    :down(angle) => @direction == :down and @is_one_shot(angle.tenths, lane)
    :up(angle) => @direction == :up and @is_one_shot(angle.tenths, lane)
  }
}

spec fn Bend.is_one_shot(self, angle: Int, lane: Lane) -> Bool {
  @angle == angle and @radius == lane.shoe and @shots.size == 1
}

// The last box's connector has its margin of straight pipe, to within the sixteenth that a tape
// reads.
pub spec fn Pipe.ends_straight(self, margin: Int) -> Bool {
  if @bends.last() is some(last) { last.span.to + margin <= @length + 1 }
}

pub fn Pipe.along(track: Track, lane: Lane, margin: Margin) -> Pipe {
  claim result.lane == lane and result.follows(track)
  claim result.ends_straight(margin)
  claim result.bends.sum(bend => bend.angle) == total_turn(track.turns)

  course = Course.along(track, lane)
  var bends = List<Bend>()
  for i, turn in track.turns {
    invariant are_made(bends, track.turns[..i].filter(it => it.is_bend()), lane)
    invariant bends.sum(bend => bend.angle) == total_turn(track.turns[..i])

    if turn.is_bend() { bends.push(make_bend(turn, i, lane, course.sweeps[i])) }
  }

  // On a tight last leg, a shot that was rounded up could otherwise eat into the margin.
  shortest = bends.last().map(last => last.span.to + margin - 1) else 0
  Pipe { lane, length: max(course.length, shortest), bends, course }
}

fn make_bend(turn: Turn, number: Int, lane: Lane, sweep: Sweep) -> Bend {
  proved require turn.is_bend() and sweep.can_make(turn, lane)
  claim result.makes(turn, lane)
  claim every shot in result.shots { shot.is_between(result.span.from, result.span.to, lane.shoe) }

  (radius, angle) = (turn.radius_of(lane), turn.angle())
  angles = share_out(angle, sweep.shot_count)
  shots = List.filled_by(sweep.shot_count, i => Shot {
    at: from_inches(sweep.first_shot + sweep.pitch * F64(i) + overrun(turn, angles, i, lane)),
    angle: angles[i],
  })

  span = widened(sweep.span, shots, lane.shoe)
  Bend { turn: number, span, direction: turn.direction(), angle, radius, shots }
}

// Shots are evenly spaced, though one may be a tenth larger than the next. On a wide bender that
// can be too much for a corner that's a whole number of tenths, whose limit on rounding is the
// tightest. So in a one-shot bend of that kind, a shot starts this many inches later, where the
// last one ends.
fn overrun(turn: Turn, angles: [Tenths], shot: Int, lane: Lane) -> F64 {
  curve = turn.curve() else return 0.0
  if curve.style == :concentric or curve.rounding().abs() > slack_degrees { return 0.0 }
  even_share = turn.degrees() * F64(shot) / F64(angles.size)
  fine_to_inches(lane.shoe) * (F64(angles[..shot].sum()) / 10.0 - even_share).to_radians()
}

// A shot's mark and its angle are both rounded, so its curve can reach a little past the drawn one.
fn widened(drawn: Span, shots: [Shot], shoe: Fine) -> Span {
  claim every shot in shots { shot.is_between(result.from, result.to, shoe) }

  var span = drawn
  for shot in shots {
    span = Span { from: min(span.from, shot.at), to: max(span.to, shot.end(shoe)) }
  }

  span
}

// Divides an angle into whole tenths. The odd ones are spread along the bend, since it would come
// out lopsided if they were all at one end.
fn share_out(angle: Tenths, count: Int) -> List<Tenths> {
  require angle >= 0 and count > 0
  claim result.size == count and result.sum() == angle
  claim if count <= angle {
    every share in result { share > 0 }
  }

  var shares = List<Tenths>(), turned = 0
  for i in 0..count {
    invariant shares.sum() == turned and (i < count or turned == angle)

    due = (angle * (i + 1) + count / 2) / count
    shares.push(due - turned)
    turned = due
  }

  shares
}

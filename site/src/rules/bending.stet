// How one pipe is bent to follow a track.
//
// A bender has one radius, and most pipes in a concentric group need a wider one. So a wide bend is
// made as several small ones, which the trade calls shots, with a little straight pipe between
// them. All the lengths here are those of the pipe as it's really bent, and not of the ideal arc.
import ./cutting { Span }
import ./geometry { Point }
import ./length { Sixteenths, Tenths, from_inches, to_inches }
import ./plan { Margin, least_margin }
import ./rack { Fine, Lane, fine_to_inches, sixteenth }
import ./track { Direction, Track, Turn, total_turn }

// The most inches that the bent pipe may stray from its arc.
pub const tolerance = 0.125

const widest_shot = 900

// `at` is where the shot's curve starts, measured from the start of the whole pipe.
pub data Shot { at: Sixteenths, angle: Tenths }

pub type Bend {
  // The number of the track's turn that it makes.
  pub readonly turn: Int,
  // The part of the pipe that follows that turn, and all that's bent by the printed marks.
  pub readonly span: Span,
  pub readonly direction: Direction,
  pub readonly angle: Tenths,
  pub readonly radius: Fine,
  pub readonly shots: List<Shot>,
}
  claim @shots.sum(shot => shot.angle) == @angle
  // Nobody can bend 0°.
  claim @angle > 0 and every shot in @shots { shot.angle > 0 }

// One pipe from box to box, before it's cut. It has a bend for each of the track's turns, but for
// any that round to 0°.
pub type Pipe {
  pub readonly lane: Lane,
  pub readonly length: Sixteenths,
  pub readonly bends: List<Bend>,
  // The part of the pipe that follows each turn, whether or not it's bent there.
  drawn: List<Span>,
}
  // Couplings are kept clear of the spans, so a span has to hold all that's bent by its marks.
  claim every bend in @bends {
    every shot in bend.shots { shot.is_between(bend.span.from, bend.span.to, @lane.shoe) }
  }

// Whether the whole of the shot's curve is between two places on the pipe, when it's made on a
// bender of radius `shoe`. The curve is shoe × angle × π / 180° long, and 355 / 113 is just over π.
pub spec fn Shot.is_between(self, from: Int, to: Int, shoe: Int) -> Bool {
  from <= @at <= to and shoe * @angle * 355 <= (to - @at) * 625 * 1800 * 113
}

// Where the shot's curve ends, rounded up.
fn Shot.end(self, shoe: Fine) -> Sixteenths {
  require shoe >= 0 and @angle >= 0
  claim @is_between(@at, result, shoe)

  @at + (shoe * @angle * 355).ceil_div(113 * 1800 * sixteenth)
}

// The pipe has each of the track's bends. A concentric curve is at the pipe's own distance from
// that curve's center. Any other bend is on the pipe's own bender, and is one shot if it's 90° or
// less.
pub spec fn Pipe.follows(self, track: Track) -> Bool {
  are_made(@bends, track.turns.filter(turn => turn.is_bend()), @lane)
}

spec fn are_made(bends: [Bend], turns: [Turn], lane: Lane) -> Bool {
  bends.size == turns.size and every i, turn in turns { bends[i].makes(turn, lane) }
}

spec fn Bend.makes(self, turn: Turn, lane: Lane) -> Bool {
  match turn {
    :sideways(curve) => @angle == curve.angle.abs()
      and @direction == (if curve.side() == :left { :left } else { :right })
      and match curve.style {
        :concentric => @radius == lane.radius(curve.radius, curve.side())
        :one_shot => @radius == lane.shoe and (@shots.size == 1) == (@angle <= 900)
      }
    :down(angle) => @direction == :down and @is_one_shot(angle.tenths, lane)
    :up(angle) => @direction == :up and @is_one_shot(angle.tenths, lane)
  }
}

spec fn Bend.is_one_shot(self, angle: Int, lane: Lane) -> Bool {
  @angle == angle and @radius == lane.shoe and @shots.size == 1
}

// The last box's connector has its margin of straight pipe, to within the sixteenth that a tape
// reads.
pub spec fn Pipe.ends_straight(self, margin: Int) -> Bool {
  if @bends.last() is some(last) { last.span.to + margin <= @length + 1 }
}

pub fn Pipe.along(track: Track, lane: Lane, margin: Margin = least_margin) -> Pipe {
  claim result.lane == lane and result.follows(track)
  claim result.ends_straight(margin)
  claim result.bends.sum(bend => bend.angle) == total_turn(track.turns)

  // Only what's printed is rounded, so errors don't build up along the pipe.
  var bends = List<Bend>(), drawn = List<Span>(), reached = track.stretches[0].length
  for i, turn in track.turns {
    invariant are_made(bends, track.turns[..i].filter(it => it.is_bend()), lane)
    invariant bends.sum(bend => bend.angle) == total_turn(track.turns[..i])

    setback = turn.setback_of(lane)
    start = reached - setback
    length = if turn.is_bend() {
      (bend, taken) = make_bend(turn, i, lane, start)
      bends.push(bend)
      taken
    } else {
      fine_to_inches(turn.radius_of(lane)) * turn.degrees().to_radians()
    }

    drawn.push(span_of(start, length))
    reached += length - 2.0 * setback + track.stretches[i + 1].length
  }

  // On a tight last leg, a shot that was rounded up could otherwise eat into the margin.
  shortest = bends.last().map(last => last.span.to + margin - 1) else 0
  Pipe { lane, length: max(from_inches(reached), shortest), bends, drawn }
}

fn span_of(start: F64, length: F64) -> Span {
  Span { from: from_inches(start), to: from_inches(start + length) }
}

// Also returns the inches of pipe that the bend takes.
fn make_bend(turn: Turn, number: Int, lane: Lane, start: F64) -> (Bend, F64) {
  proved require turn.is_bend()
  claim result.0.makes(turn, lane)
  claim every shot in result.0.shots {
    shot.is_between(result.0.span.from, result.0.span.to, lane.shoe)
  }

  (radius, angle) = (turn.radius_of(lane), turn.angle())
  spare_radius = fine_to_inches(radius - lane.shoe)
  count = if turn is :sideways(_) { shot_count(angle, spare_radius) } else { 1 }

  // Each shot has this much straight pipe before it, and as much after it.
  radians = turn.degrees().to_radians() / F64(count)
  lead = spare_radius * (radians / 2.0).tan()
  pitch = 2.0 * lead + fine_to_inches(lane.shoe) * radians

  angles = share_out(angle, count)
  shots = List.filled_by(count, i => Shot {
    at: from_inches(start + lead + pitch * F64(i) + overrun(turn, angles, i, lane)),
    angle: angles[i],
  })

  length = pitch * F64(count)
  span = widened(span_of(start, length), shots, lane.shoe)
  (Bend { turn: number, span, direction: turn.direction(), angle, radius, shots }, length)
}

// Shots are evenly spaced, though one may be a tenth larger than the next. On a wide bender that
// can be too much for a corner that's a whole number of tenths, whose limit on rounding is the
// tightest. So in a one-shot bend of that kind, a shot starts this many inches later, where the
// last one ends.
fn overrun(turn: Turn, angles: [Tenths], shot: Int, lane: Lane) -> F64 {
  curve = turn.curve() else return 0.0
  if curve.style == :concentric or curve.rounding().abs() > 1e-6 { return 0.0 }
  even_share = turn.degrees() * F64(shot) / F64(angles.size)
  fine_to_inches(lane.shoe) * (F64(angles[..shot].sum()) / 10.0 - even_share).to_radians()
}

// A shot's mark and its angle are both rounded, so its curve can reach a little past the drawn one.
fn widened(drawn: Span, shots: [Shot], shoe: Fine) -> Span {
  claim every shot in shots { shot.is_between(result.from, result.to, shoe) }

  var span = drawn
  for shot in shots {
    span = Span { from: min(span.from, shot.at), to: max(span.to, shot.end(shoe)) }
  }

  span
}

// The fewest shots that stay within the tolerance, or a few more if that gives each a round angle.
// No shot is under a tenth of a degree.
fn shot_count(angle: Tenths, spare_radius: F64) -> Int {
  claim if angle > 0 { result <= angle }
  claim if spare_radius == 0.0 { (result == 1) == (angle <= 900) }

  var fewest = max(1, angle.ceil_div(widest_shot))
  while fewest < angle and bulge(angle, fewest, spare_radius) > tolerance { fewest += 1 }
  for count in fewest..=fewest + fewest / 2 {
    if angle % (count * 5) == 0 { return count }
  }

  fewest
}

// How far the middle of each shot stands out from the arc.
fn bulge(angle: Tenths, count: Int, spare_radius: F64) -> F64 {
  half_shot = (F64(angle) / 20.0 / F64(count)).to_radians()
  spare_radius * (1.0 / half_shot.cos() - 1.0)
}

// Divides an angle into whole tenths. The odd ones are spread along the bend, since it would come
// out lopsided if they were all at one end.
fn share_out(angle: Tenths, count: Int) -> List<Tenths> {
  require angle >= 0 and count > 0
  claim result.size == count and result.sum() == angle
  claim if count <= angle {
    every share in result { share > 0 }
  }

  var shares = List<Tenths>(), turned = 0
  for i in 0..count {
    invariant shares.sum() == turned and (i < count or turned == angle)

    due = (angle * (i + 1) + count / 2) / count
    shares.push(due - turned)
    turned = due
  }

  shares
}

// `at` is on the plan, and `below` is how many inches lower than full height.
pub data Place { at: Point, below: F64 }

// How many of the track's turns have ended this far from the pipe's start.
pub fn Pipe.turns_before(self, distance: Sixteenths) -> Int {
  @drawn.partition_point(span => span.to <= distance)
}

// Where the pipe is, this far from its start.
pub fn Pipe.place_at(self, track: Track, distance: Sixteenths) -> Place {
  across = fine_to_inches(@lane.offset)
  passed = @turns_before(distance)
  stretch = track.stretches[passed]
  side_view = if @drawn.get(passed) is some(span) and span.from < distance {
    share = F64(distance - span.from) / F64(span.to - span.from)
    turn = track.turns[passed]
    if turn is :sideways(curve) {
      return Place { at: curve.made_by(@lane).at(share, across), below: 0.0 }
    }

    // From the side, down is a turn to the right.
    (start, sign) =
      (stretch.length - turn.setback_of(@lane), if turn is :down(_) { 1.0 } else { -1.0 })
    center = stretch.profile.at(start, sign * fine_to_inches(@lane.shoe))
    center + (stretch.profile.at(start) - center).turned(sign * turn.degrees() * share)
  } else if passed == 0 {
    stretch.profile.at(to_inches(distance))
  } else {
    since = to_inches(distance - @drawn[passed - 1].to)
    stretch.profile.at(track.turns[passed - 1].setback_of(@lane) + since)
  }

  Place { at: stretch.line.at(side_view.x, across), below: side_view.y }
}

pub fn Pipe.point_at(self, track: Track, distance: Sixteenths) -> Point {
  @place_at(track, distance).at
}

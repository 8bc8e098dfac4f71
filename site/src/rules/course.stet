// Where one pipe goes as it follows a track.
//
// A bender has one radius, and most pipes in a concentric group need a wider one. So a wide bend is
// made as several small ones, which the trade calls shots, with a little straight pipe between
// them. All the lengths here are those of the pipe as it's really bent, and not of the ideal arc.
import ./cutting { Span }
import ./geometry { Point }
import ./length { Sixteenths, Tenths, from_inches, to_inches }
import ./rack { Lane, fine_to_inches }
import ./track { Stretch, Track, Turn }

// The most inches that the bent pipe may stray from its arc.
const tolerance = 0.125

const widest_shot = 900

// The part of a pipe that follows one turn. Its first shot's curve starts `first_shot` inches along
// the pipe, and each of the others is `pitch` after the last.
pub data Sweep { span: Span, shot_count: Int, first_shot: F64, pitch: F64 }

// Sweep number i follows the track's turn number i.
pub type Course { pub readonly sweeps: List<Sweep>, pub readonly length: Sixteenths, lane: Lane }

// `at` is on the plan, and `below` is how many inches lower than full height.
pub data Place { at: Point, below: F64 }

// Every shot can have at least a tenth of a degree. On the pipe's own bender's radius, one shot
// does for up to 90°.
pub spec fn Sweep.can_make(self, turn: Turn, lane: Lane) -> Bool {
  1 <= @shot_count <= turn.angle()
    and if turn.radius_of(lane) == lane.shoe { (@shot_count == 1) == (turn.angle() <= 900) }
}

pub fn Course.along(track: Track, lane: Lane) -> Course {
  claim result.sweeps.size == track.turns.size
  claim every i, turn in track.turns {
    if turn.is_bend() { result.sweeps[i].can_make(turn, lane) }
  }

  // Only what's printed is rounded, so errors don't build up along the pipe.
  var sweeps = List<Sweep>(), reached = track.stretches[0].length
  for i, turn in track.turns {
    setback = turn.setback_of(lane)
    (sweep, taken) = sweep_of(turn, lane, reached - setback)
    sweeps.push(sweep)
    reached += taken - 2.0 * setback + track.stretches[i + 1].length
  }

  Course { sweeps, length: from_inches(reached), lane }
}

// Also returns the inches of pipe that it takes, before they're rounded.
fn sweep_of(turn: Turn, lane: Lane, start: F64) -> (Sweep, F64) {
  claim if turn.is_bend() { result.0.can_make(turn, lane) }

  (radius, radians) = (turn.radius_of(lane), turn.degrees().to_radians())
  if not turn.is_bend() {
    arc = fine_to_inches(radius) * radians
    return (Sweep { span: span_of(start, arc), shot_count: 0, first_shot: start, pitch: arc }, arc)
  }

  spare_radius = fine_to_inches(radius - lane.shoe)
  count = if turn is :sideways(_) { shot_count(turn.angle(), spare_radius) } else { 1 }

  // Each shot has a spacer of straight pipe before it, and another after it.
  shot = radians / F64(count)
  spacer = spare_radius * (shot / 2.0).tan()
  pitch = 2.0 * spacer + fine_to_inches(lane.shoe) * shot
  taken = pitch * F64(count)
  span = span_of(start, taken)
  (Sweep { span, shot_count: count, first_shot: start + spacer, pitch }, taken)
}

fn span_of(start: F64, length: F64) -> Span {
  Span { from: from_inches(start), to: from_inches(start + length) }
}

// The fewest shots that stay within the tolerance, or a few more if that gives each a round angle.
// No shot is under a tenth of a degree.
fn shot_count(angle: Tenths, spare_radius: F64) -> Int {
  claim if angle > 0 { result <= angle }
  claim if spare_radius == 0.0 { (result == 1) == (angle <= 900) }

  var fewest = max(1, angle.ceil_div(widest_shot))
  if spare_radius > 0.0 {
    while fewest < angle and bulge(angle, fewest, spare_radius) > tolerance { fewest += 1 }
  }

  for count in fewest..=fewest + fewest / 2 {
    if angle % (count * 5) == 0 { return count }
  }

  fewest
}

// How far the middle of each shot stands out from the arc.
fn bulge(angle: Tenths, count: Int, spare_radius: F64) -> F64 {
  half_shot = (F64(angle) / 20.0 / F64(count)).to_radians()
  spare_radius * (1.0 / half_shot.cos() - 1.0)
}

// How many of the track's turns have ended this far from the pipe's start.
pub fn Course.turns_before(self, distance: Sixteenths) -> Int {
  @sweeps.partition_point(sweep => sweep.span.to <= distance)
}

// Where the pipe is, this far from its start.
pub fn Course.place_at(self, track: Track, distance: Sixteenths) -> Place {
  passed = @turns_before(distance)
  if @sweeps.get(passed)?.span is some(span) and span.from < distance {
    return @place_in_turn(track, passed, F64(distance - span.from) / F64(span.to - span.from))
  }

  @place_on_stretch(track, passed, distance)
}

pub fn Course.point_at(self, track: Track, distance: Sixteenths) -> Point {
  @place_at(track, distance).at
}

fn Course.place_on_stretch(self, track: Track, number: Int, distance: Sixteenths) -> Place {
  along = if number == 0 {
    to_inches(distance)
  } else {
    track.turns[number - 1].setback_of(@lane) + to_inches(distance - @sweeps[number - 1].span.to)
  }

  stretch = track.stretches[number]
  @place_from_the_side(stretch, stretch.profile.at(along))
}

// `share` is how far round the turn the place is, from 0 to 1.
fn Course.place_in_turn(self, track: Track, number: Int, share: F64) -> Place {
  turn = track.turns[number]
  curve = turn.curve() else return @place_in_saddle(track.stretches[number], turn, share)
  Place { at: curve.made_by(@lane).at(share, fine_to_inches(@lane.offset)), below: 0.0 }
}

// `stretch` leads up to the turn. From the side, down is a turn to the right.
fn Course.place_in_saddle(self, stretch: Stretch, turn: Turn, share: F64) -> Place {
  start = stretch.length - turn.setback_of(@lane)
  sign = if turn is :down(_) { 1.0 } else { -1.0 }
  center = stretch.profile.at(start, sign * fine_to_inches(@lane.shoe))
  spoke = (stretch.profile.at(start) - center).turned(sign * turn.degrees() * share)
  @place_from_the_side(stretch, center + spoke)
}

fn Course.place_from_the_side(self, stretch: Stretch, side_view: Point) -> Place {
  Place { at: stretch.line.at(side_view.x, fine_to_inches(@lane.offset)), below: side_view.y }
}

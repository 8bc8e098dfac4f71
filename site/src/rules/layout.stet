// Turns a plan into all that the page shows: each run's shape, its pieces and its flags.
import ./bending { Pipe }
import ./clashes { Clash, clash_flags, clashes_of, crossing_flags }
import ./cutting { first_in_the_way }
import ./flags { Flag }
import ./footprint { Patch }
import ./length { Tenths }
import ./misfits { can_be_shaped, saddle_misfits, shape_misfits }
import ./pieces { Piece, covers, cut_up, holds_its_marks, spares_the_bends, total_angle }
import ./pinches { pinches }
import ./plan { Crew, Part, Plan }
import ./rack { Lane }
import ./route { Run }
import ./track { Track, total_turn }

// It has no pieces if it can't be cut.
pub data CutPipe { pipe: Pipe, pieces: List<Piece> }

pub data RunLayout {
  run: Run,
  name: Text,
  total_bend: Tenths,
  is_over_limit: Bool,
  track: Track,
  // These go from left to right. There are none if the run's bends, boxes or saddles don't fit, or
  // if its pipes would be too close.
  pipes: List<CutPipe>,
  flags: List<Flag>,
  // This has all of them, where the flags only give the first with each thing.
  clashes: List<Clash> = [],
}

pub fn RunLayout.flag_count(self) -> Int {
  @flags.size + (if @is_over_limit { 1 } else { 0 })
}

// A run that's flagged for another reason could still be bent, so it keeps its marks.
pub fn RunLayout.has_marks(self) -> Bool {
  not @pipes.is_empty()
    and @pipes.all(it => not it.pieces.is_empty())
    and not @flags.any(flag => flag.problem == :crosses_itself)
}

// Whether it's known where the run lies on the plan.
fn RunLayout.has_shape(self) -> Bool {
  not @flags.any(flag => flag.problem is :cramped(_) | :askew(_))
}

spec fn is_well_cut(cut: CutPipe, crew: Crew) -> Bool {
  cut.pieces.is_empty()
    or (covers(cut.pieces, cut.pipe, crew) and spares_the_bends(cut.pieces, cut.pipe, crew))
}

// The pieces' marks are clear of the couplings and the last box, and add up to the angle that's
// held against the limit.
spec fn is_well_marked(cut: CutPipe, crew: Crew, total_bend: Int) -> Bool {
  (every piece in cut.pieces { holds_its_marks(piece, cut.pipe, crew) })
    and cut.pipe.ends_straight(crew.margin)
    and (cut.pieces.is_empty() or cut.pieces.sum(piece => total_angle(piece.bends)) == total_bend)
}

// The brief's three rules, for one run.
spec fn keeps_the_rules(laid: RunLayout, plan: Plan, lanes: [Lane]) -> Bool {
  laid.total_bend == plan.route.total_bend(laid.run.from, laid.run.to) + laid.track.saddle_bend()
    and laid.is_over_limit == (laid.total_bend > plan.crew.bend_limit * 10)
    and (every cut in laid.pipes { is_well_cut(cut, plan.crew) })
    and (laid.pipes.is_empty() or laid.pipes.size == lanes.size)
    and every i, cut in laid.pipes { cut.pipe.lane == lanes[i] }
}

// A pipe is never left without pieces unless a flag says why.
spec fn is_accounted_for(laid: RunLayout) -> Bool {
  laid.flags.size > 0 or (laid.pipes.size > 0 and every cut in laid.pipes { cut.pieces.size > 0 })
}

// With any other flag, the run could still be made as it's drawn.
spec fn has_marks_unless_stopped(laid: RunLayout) -> Bool {
  laid.has_marks() != any flag in laid.flags {
    is_misfit(flag) or flag.problem is :crosses_itself | :uncuttable(_)
  }
}

spec fn is_misfit(flag: Flag) -> Bool {
  flag.problem is :cramped(_)
    | :askew(_)
    | :crowded_saddle(..)
    | :shallow_saddle(..)
    | :too_close(..)
}

// A coupling needs the crew's margin from the next coupling or box, as it does from a bend.
spec fn has_room_for_fittings(pipes: [CutPipe], crew: Crew) -> Bool {
  every cut in pipes {
    every piece in cut.pieces { piece.to - piece.from >= crew.margin }
  }
}

spec fn can_be_bent(plan: Plan, run: Run, track: Track, lanes: [Lane]) -> Bool {
  can_be_shaped(plan, run, track)
    and track.holds_its_saddles(plan.crew.margin)
    and track.keeps_apart(lanes)
}

pub fn lay_out(plan: Plan) -> List<RunLayout> {
  claim result.size == plan.route.runs().size
  claim every i, laid in result {
    laid.run == plan.route.runs()[i] and keeps_the_rules(laid, plan, plan.rack.lanes())
  }

  claim every laid in result {
    every cut in laid.pipes {
      cut.pipe.follows(laid.track) and is_well_marked(cut, plan.crew, laid.total_bend)
    }
  }

  claim every laid in result {
    laid.track.suits(plan.rack.lanes()) and laid.track.has_every_turn()
  }

  claim every laid in result { laid.track.is_bent_as(plan.crew.bends) }
  claim every laid in result { is_accounted_for(laid) }
  claim every laid in result { has_marks_unless_stopped(laid) }
  claim every laid in result {
    laid.flags.size > 0 or has_room_for_fittings(laid.pipes, plan.crew)
  }

  claim every laid in result {
    laid.pipes.is_empty() != can_be_bent(plan, laid.run, laid.track, plan.rack.lanes())
  }

  lanes = plan.rack.lanes()
  drafts = plan.route.runs().map(run => lay_run(plan, run, lanes))
  patches = drafts.map(laid => footprint_of(plan, laid))
  shapeless = drafts.filter(laid => not laid.has_shape())
  all = patches.flat_map(own => own)
    + shapeless.flat_map(laid => footprint.of_sketch(plan, laid.run))
  List.filled_by(drafts.size, i => drafts[i].with_clashes(plan, patches[i], all))
}

fn RunLayout.with_clashes(self, plan: Plan, own: [Patch], all: [Patch]) -> RunLayout {
  claim if has_marks_unless_stopped(self) { has_marks_unless_stopped(result) }

  clashes = clashes_of(plan, own)
  flags = @flags + clash_flags(plan, clashes) + crossing_flags(own, all)
  RunLayout { ..self, flags, clashes }
}

// Finds all but the clashes, which depend on the other runs.
fn lay_run(plan: Plan, run: Run, lanes: [Lane]) -> RunLayout {
  require 0 <= run.from < run.to < plan.route.nodes.size
  claim result.run == run and keeps_the_rules(result, plan, lanes)
  claim every cut in result.pipes {
    cut.pipe.follows(result.track) and is_well_marked(cut, plan.crew, result.total_bend)
  }

  claim result.track.suits(plan.rack.lanes()) and result.track.has_every_turn()
  claim result.track.is_bent_as(plan.crew.bends)
  claim result.flags.size > 0 or has_room_for_fittings(result.pipes, plan.crew)
  claim lanes.is_empty() or is_accounted_for(result)
  claim lanes.is_empty() or has_marks_unless_stopped(result)
  claim lanes.is_empty() or result.pipes.is_empty() != can_be_bent(plan, run, result.track, lanes)

  track = Track.of(plan, run)
  flaws = shape_misfits(plan, run, track)
    + saddle_misfits(track, plan.crew.margin)
    + pinches(plan, track, lanes)
  prove every flag in flaws { is_misfit(flag) }
  var pipes = List<CutPipe>()
  if flaws.is_empty() { pipes = lanes.map(lane => make_pipe(track, lane, plan.crew)) }

  stuck = uncut(track, pipes, plan.crew)
  spec is_misfitted = not flaws.is_empty()
  spec is_stuck = not stuck.is_empty()
  flags = flaws + stuck + short_pieces(track, pipes, plan.crew)
  prove every flag in flags { flag.problem is not :crosses_itself }
  prove if is_misfitted { is_misfit(flags[0]) }
  prove if is_stuck { flags[0].problem is :uncuttable(_) }
  prove is_misfitted or is_stuck or every flag in flags { flag.problem is :short_piece(_) }

  total_bend = plan.route.bend_in(run) + track.saddle_bend()
  RunLayout {
    run,
    name: plan.route.run_name(run),
    total_bend,
    is_over_limit: total_bend > plan.crew.limit_in_tenths(),
    track,
    pipes,
    flags,
  }
}

fn make_pipe(track: Track, lane: Lane, crew: Crew) -> CutPipe {
  claim result.pipe.lane == lane and is_well_cut(result, crew)
  claim result.pipe.follows(track)
  claim is_well_marked(result, crew, total_turn(track.turns))

  pipe = Pipe.along(track, lane, crew.margin)
  CutPipe { pieces: cut_up(pipe, crew), pipe }
}

// Flags the first pipe that can't be cut. One flag is enough, since the same change will mend the
// others.
fn uncut(track: Track, pipes: [CutPipe], crew: Crew) -> List<Flag> {
  claim result.is_empty() == every cut in pipes { not cut.pieces.is_empty() }
  claim every flag in result { flag.problem is :uncuttable(_) }

  index = pipes.find_where(it => it.pieces.is_empty()) else return []
  spans = pipes[index].pipe.bends.map(bend => bend.span)
  in_the_way =
    first_in_the_way(spans, crew.stock, crew.margin) else panic("only bends can stop a cut")
  turn = pipes[index].pipe.bends[in_the_way].turn
  (part, at) = match track.turns[turn].curve() {
    some(curve) => (Part.node(curve.node), curve.made_by(pipes[index].pipe.lane).at(0.5, 0.0))
    none => (
      Part.leg(track.stretches[turn].leg),
      pipes[index].pipe.course.point_at(track, spans[in_the_way].from),
    )
  }

  [Flag { problem: :uncuttable(index), part, at }]
}

// Flags the first piece that's too short for the fittings at its ends.
fn short_pieces(track: Track, pipes: [CutPipe], crew: Crew) -> List<Flag> {
  claim result.is_empty() == has_room_for_fittings(pipes, crew)
  claim every flag in result { flag.problem is :short_piece(_) }

  for index, cut in pipes {
    piece = cut.pieces.first_where(it => it.length() < crew.margin) else continue
    stretch = track.stretches[cut.pipe.course.turns_before(piece.from)]
    at = cut.pipe.course.point_at(track, (piece.from + piece.to) / 2)
    return [Flag { problem: :short_piece(index), part: :leg(stretch.leg), at }]
  }

  []
}

// The boxes come first, so that a flag names a box that's in trouble before the pipes that lead to
// it.
fn footprint_of(plan: Plan, laid: RunLayout) -> List<Patch> {
  boxes: List<Patch> = [footprint.of_box(plan, laid.run.from), footprint.of_box(plan, laid.run.to)]
  if laid.has_shape() { boxes + footprint.of_pipes(plan, laid.track) } else { boxes }
}

// Turns a plan into all that the page shows: each run's shape, its pieces and its flags.
import ./bending { Pipe }
import ./clashes { Clash, clash_flags, clashes_of, crossing_flags }
import ./cutting { first_in_the_way }
import ./flags { Flag }
import ./footprint { Patch }
import ./length { Tenths }
import ./misfits { saddle_misfits, shape_misfits }
import ./pieces { Piece, cut_up }
import ./pinches { pinches }
import ./plan { Crew, Part, Plan }
import ./promises { has_room_for_fittings, is_misfit, keeps_every_rule }
import ./rack { Lane }
import ./route { Run }
import ./track { Track }

// It has no pieces if it can't be cut.
pub data CutPipe { pipe: Pipe, pieces: List<Piece> }

pub data RunLayout {
  run: Run,
  name: Text,
  total_bend: Tenths,
  is_over_limit: Bool,
  track: Track,
  // These go from left to right. There are none if the run's bends, boxes or saddles don't fit, or
  // if its pipes would be too close.
  pipes: List<CutPipe>,
  flags: List<Flag>,
  // This has all of them, where the flags only give the first with each thing.
  clashes: List<Clash> = [],
}

pub fn RunLayout.flag_count(self) -> Int {
  @flags.size + (if @is_over_limit { 1 } else { 0 })
}

// A run that's flagged for another reason could still be bent, so it keeps its marks.
pub fn RunLayout.has_marks(self) -> Bool {
  not @pipes.is_empty()
    and @pipes.all(it => not it.pieces.is_empty())
    and not @flags.any(flag => flag.problem == :crosses_itself)
}

// Whether it's known where the run lies on the plan.
fn RunLayout.has_shape(self) -> Bool {
  not @flags.any(flag => flag.problem is :cramped(_) | :askew(_))
}

// The rules are in promises.stet.
pub fn lay_out(plan: Plan) -> List<RunLayout> {
  claim result.size == plan.route.runs().size
  claim every i, laid in result { laid.run == plan.route.runs()[i] }
  claim every laid in result { keeps_every_rule(laid, plan) }

  lanes = plan.rack.lanes()
  var runs = plan.route.runs().map(run => lay_run(plan, run, lanes))
  patches = runs.map(laid => footprint_of(plan, laid))
  shapeless = runs.filter(laid => not laid.has_shape())
  all = patches.flat_map(own => own)
    + shapeless.flat_map(laid => footprint.of_sketch(plan, laid.run))
  for i in 0..runs.size {
    invariant every laid in runs { keeps_every_rule(laid, plan) }

    runs[i].add_clashes(plan, patches[i], all)
  }

  runs
}

fn RunLayout.add_clashes(edit self, plan: Plan, own: [Patch], all: [Patch]) {
  claim @run == old @run
  claim if keeps_every_rule(old self, plan) { keeps_every_rule(self, plan) }

  @clashes = clashes_of(plan, own)
  @flags += clash_flags(plan, @clashes) + crossing_flags(own, all)
}

// Finds all but the clashes, which depend on the other runs.
fn lay_run(plan: Plan, run: Run, lanes: [Lane]) -> RunLayout {
  require 0 <= run.from < run.to < plan.route.nodes.size
  proved require lanes == plan.rack.lanes()
  claim result.run == run and keeps_every_rule(result, plan)

  track = Track.of(plan, run)
  flaws = shape_misfits(plan, run, track)
    + saddle_misfits(track, plan.crew.margin)
    + pinches(plan, track, lanes)
  prove every flag in flaws { is_misfit(flag) }
  var pipes = List<CutPipe>()
  if flaws.is_empty() { pipes = lanes.map(lane => make_pipe(track, lane, plan.crew)) }

  stuck = uncut(track, pipes, plan.crew)
  spec is_misfitted = not flaws.is_empty()
  spec is_stuck = not stuck.is_empty()
  flags = flaws + stuck + short_pieces(track, pipes, plan.crew)
  prove every flag in flags { flag.problem is not :crosses_itself }
  prove if is_misfitted { is_misfit(flags[0]) }
  prove if is_stuck { flags[0].problem is :uncuttable(_) }
  prove is_misfitted or is_stuck or every flag in flags { flag.problem is :short_piece(_) }

  total_bend = plan.route.bend_in(run) + track.saddle_bend()
  RunLayout {
    run,
    name: plan.route.run_name(run),
    total_bend,
    is_over_limit: total_bend > plan.crew.limit_in_tenths(),
    track,
    pipes,
    flags,
  }
}

fn make_pipe(track: Track, lane: Lane, crew: Crew) -> CutPipe {
  pipe = Pipe.along(track, lane, crew.margin)
  CutPipe { pieces: cut_up(pipe, crew), pipe }
}

// Flags the first pipe that can't be cut. One flag is enough, since the same change will mend the
// others.
fn uncut(track: Track, pipes: [CutPipe], crew: Crew) -> List<Flag> {
  claim result.is_empty() == every cut in pipes { not cut.pieces.is_empty() }
  claim every flag in result { flag.problem is :uncuttable(_) }

  index = pipes.find_where(it => it.pieces.is_empty()) else return []
  spans = pipes[index].pipe.bends.map(bend => bend.span)
  in_the_way =
    first_in_the_way(spans, crew.stock, crew.margin) else panic("only bends can stop a cut")
  turn = pipes[index].pipe.bends[in_the_way].turn
  (part, at) = match track.turns[turn].curve() {
    some(curve) => (Part.node(curve.node), curve.made_by(pipes[index].pipe.lane).at(0.5, 0.0))
    none => (
      Part.leg(track.stretches[turn].leg),
      pipes[index].pipe.course.point_at(track, spans[in_the_way].from),
    )
  }

  [Flag { problem: :uncuttable(index), part, at }]
}

// Flags the first piece that's too short for the fittings at its ends.
fn short_pieces(track: Track, pipes: [CutPipe], crew: Crew) -> List<Flag> {
  claim result.is_empty() == has_room_for_fittings(pipes, crew)
  claim every flag in result { flag.problem is :short_piece(_) }

  for index, cut in pipes {
    piece = cut.pieces.first_where(it => it.length() < crew.margin) else continue
    stretch = track.stretches[cut.pipe.course.turns_before(piece.from)]
    at = cut.pipe.course.point_at(track, (piece.from + piece.to) / 2)
    return [Flag { problem: :short_piece(index), part: :leg(stretch.leg), at }]
  }

  []
}

// The boxes come first, so that a flag names a box that's in trouble before the pipes that lead to
// it.
fn footprint_of(plan: Plan, laid: RunLayout) -> List<Patch> {
  boxes: List<Patch> = [footprint.of_box(plan, laid.run.from), footprint.of_box(plan, laid.run.to)]
  if laid.has_shape() { boxes + footprint.of_pipes(plan, laid.track) } else { boxes }
}

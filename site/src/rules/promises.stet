// What lay_out promises of every run. There's a spec function for each rule, under the words that
// README.md gives it. None of this is built into the page.
import ./flags { Flag }
import ./layout { CutPipe, RunLayout }
import ./misfits { can_be_shaped }
import ./pieces { covers, holds_its_marks, spares_the_bends, total_angle }
import ./plan { Crew, Plan }

pub spec fn keeps_every_rule(laid: RunLayout, plan: Plan) -> Bool {
  opaque

  fits_the_stock(laid, plan.crew)
    and keeps_couplings_off_bends(laid, plan.crew)
    and flags_short_pieces(laid, plan.crew)
    and flags_too_much_bend(laid, plan)
    and keeps_the_order(laid, plan)
    and bends_as_the_job_says(laid, plan)
    and has_room_to_bend(laid, plan)
    and has_marks_unless_stopped(laid)
}

// No piece is longer than the stock.
spec fn fits_the_stock(laid: RunLayout, crew: Crew) -> Bool {
  every cut in laid.pipes { cut.pieces.is_empty() or covers(cut.pieces, cut.pipe, crew) }
}

// No coupling falls inside a bend.
spec fn keeps_couplings_off_bends(laid: RunLayout, crew: Crew) -> Bool {
  every cut in laid.pipes {
    spares_the_bends(cut.pieces, cut.pipe, crew)
      and every piece in cut.pieces { holds_its_marks(piece, cut.pipe, crew) }
  }
}

// A piece that's too short is flagged.
spec fn flags_short_pieces(laid: RunLayout, crew: Crew) -> Bool {
  laid.flags.size > 0 or has_room_for_fittings(laid.pipes, crew)
}

// A coupling needs the crew's margin from the next coupling or box, as it does from a bend.
pub spec fn has_room_for_fittings(pipes: [CutPipe], crew: Crew) -> Bool {
  every cut in pipes {
    every piece in cut.pieces { piece.to - piece.from >= crew.margin }
  }
}

// A run with too much bend is flagged.
spec fn flags_too_much_bend(laid: RunLayout, plan: Plan) -> Bool {
  laid.total_bend == plan.route.total_bend(laid.run.from, laid.run.to) + laid.track.saddle_bend()
    and laid.is_over_limit == (laid.total_bend > plan.crew.bend_limit * 10)
    and every cut in laid.pipes {
      cut.pieces.is_empty() or cut.pieces.sum(piece => total_angle(piece.bends)) == laid.total_bend
    }
}

// Pipes keep their order.
spec fn keeps_the_order(laid: RunLayout, plan: Plan) -> Bool {
  lanes = plan.rack.lanes()
  (laid.pipes.is_empty() or laid.pipes.size == lanes.size)
    and every i, cut in laid.pipes { cut.pipe.lane == lanes[i] }
}

// Every bend is made the way that the job says.
spec fn bends_as_the_job_says(laid: RunLayout, plan: Plan) -> Bool {
  laid.track.has_every_turn()
    and laid.track.is_bent_as(plan.crew.bends)
    and laid.track.suits(plan.rack.lanes())
    and every cut in laid.pipes { cut.pipe.follows(laid.track) }
}

// Bends have the room that they need.
spec fn has_room_to_bend(laid: RunLayout, plan: Plan) -> Bool {
  can_be_bent = can_be_shaped(plan, laid.run, laid.track)
    and laid.track.holds_its_saddles(plan.crew.margin)
    and laid.track.keeps_apart(plan.rack.lanes())
  laid.pipes.is_empty() != can_be_bent
    and every cut in laid.pipes { cut.pipe.ends_straight(plan.crew.margin) }
}

// A run that can't be bent gets no marks. With any other flag, it could still be made as it's
// drawn.
pub spec fn has_marks_unless_stopped(laid: RunLayout) -> Bool {
  laid.has_marks() != any flag in laid.flags {
    is_misfit(flag) or flag.problem is :crosses_itself | :uncuttable(_)
  }
}

pub spec fn is_misfit(flag: Flag) -> Bool {
  flag.problem is :cramped(_)
    | :askew(_)
    | :crowded_saddle(..)
    | :shallow_saddle(..)
    | :too_close(..)
}

// What can be wrong with a run. Most of it is found by misfits.stet, pinches.stet and clashes.stet.
import ./geometry { Point }
import ./length { Sixteenths, Tenths }
import ./plan { Part, SaddleAngle }
import ./rack { Gap }

// A flaw in the drawing. Too much bend isn't one of these, since it's about a whole run.
pub type Problem =
  | cramped(short_by: Sixteenths)
  | askew(turn: Tenths)
  | crowded_saddle(under: List<Int>, short_by: Sixteenths, steeper: SaddleAngle?)
  | shallow_saddle(under: List<Int>, cure: Cure)
  | too_close(pipe: Int, least_gap: Gap?)
  | crosses_itself
  | hits(obstacle: Int)
  | leaves_the_room
  | uncuttable(pipe: Int)
  | short_piece(pipe: Int)

// What would mend a saddle that's too shallow: the steepest angle that suits it, or if none does,
// the least hang.
pub type Cure = flatten(SaddleAngle) | deepen(Sixteenths)

// `part` is what to move, and `at` is where to point.
pub data Flag { problem: Problem, part: Part, at: Point }

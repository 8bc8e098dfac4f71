// What to take to the job, for each size of pipe.
import ./layout { RunLayout }
import ./nesting { Cut, StockLength, nest }
import ./plan { Plan }
import ./rack { TradeSize }
import ./route { Run }

// A coupling joins two pieces, and a connector joins a pipe to a box.
pub data Supplies { size: TradeSize, lengths: List<StockLength>, couplings: Int, connectors: Int }

// As in "A2-3", for the third piece of the second pipe in the run that starts at box A.
pub fn piece_name(plan: Plan, run: Run, pipe: Int, piece: Int) -> Text {
  "{plan.route.box_name(run.from)}{pipe + 1}-{piece + 1}"
}

// Runs that have no marks are left out.
pub fn take_off(plan: Plan, runs: [RunLayout]) -> List<Supplies> {
  claim every supplies in result {
    every length in supplies.lengths { length.fits(plan.crew.stock) }
  }

  marked = runs.filter(laid => laid.has_marks())
  plan.rack.sizes().map(size => supplies_of(size, plan, marked))
}

fn supplies_of(size: TradeSize, plan: Plan, runs: [RunLayout]) -> Supplies {
  var cuts = List<Cut>(), pipes = 0
  for laid in runs {
    for index, cut in laid.pipes {
      if cut.pipe.lane.size != size { continue }
      pipes += 1
      for number, piece in cut.pieces {
        cuts.push(Cut { name: piece_name(plan, laid.run, index, number), length: piece.length() })
      }
    }
  }

  Supplies {
    size,
    lengths: nest(cuts, plan.crew.stock),
    couplings: cuts.size - pipes,
    connectors: 2 * pipes,
  }
}

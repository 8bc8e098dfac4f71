// One run's pipes laid out straight, so that the couplings can be seen dodging the bends during a
// drag.
import ../rules/layout { RunLayout }
import ../rules/length { inches_text }
import ../state/job
import ./stick { Stick, percent }

// The run that has the selected part, or else the first.
live shown: RunLayout? = match job.selected {
  some(:node(at)) | some(:leg(at)) => job.runs.last_where(laid => laid.run.from <= at)
  else => job.runs.first()
}

pub view Unrolled() {
  <section aria-label="Pieces">
    if @shown is some(laid) {
      <header>
        <h2>"Run {laid.name}, laid straight"</h2>
        <p>"Bends are hatched, and couplings are white."</p>
      </header>
      if laid.has_marks() {
        <Bars laid={laid}/>
      } else {
        <p>"This run can't be cut until its flags are mended."</p>
      }
    } else {
      <h2>"No runs yet"</h2>
      <p>"Each pipe's bends and couplings will show here."</p>
    }
  </section>
}

view Bars(laid: RunLayout) {
  live longest = laid.pipes.map(cut => cut.pipe.length).max() else 1

  <div class="bars" class.crowded={laid.pipes.size > 4}>
    for i, cut in laid.pipes key i {
      <div class="bar pipe-{i + 1}">
        for number, piece in cut.pieces key number {
          <div class="length" style.width="{percent(piece.length(), @longest)}%">
            <small>{inches_text(piece.length())}</small>
            <div><Stick piece={piece} whole={piece.length()}/></div>
          </div>
        }
      </div>
    }
  </div>
}

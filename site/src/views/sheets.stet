// The sheets that go to the bender: a card for each piece, with its length and its marks.
import icons { Icon }
import ../rules/camera { Camera }
import ../rules/geometry { Point }
import ../rules/layout { CutPipe, RunLayout }
import ../rules/length { angle_text, feet_text, inches_text }
import ../rules/pieces { Piece, Roll, Step }
import ../rules/takeoff { piece_name }
import ../state/job
import ./drawing { Drawing }
import ./paper { Paper }
import ./paths
import ./profile { Profile }
import ./stick { Stick }
import ./wording

pub view Sheets() {
  live frame = Camera {}.frame(job.plan.bounds(), Point { x: 680.0, y: 440.0 })

  <Paper title="Bend sheets">
    <div class="overview">
      <svg viewBox={@frame.view_box()} role="img" aria-label="Key plan">
        <Drawing plan={job.plan} runs={job.runs} pixel={@frame.pixel}/>
      </svg>
      <HowTo/>
    </div>
    for i, laid in job.runs key i { <RunSheet laid={laid}/> }
  </Paper>
}

view HowTo() {
  <ol class="how-to">
    <li>
      <b>"Cut and label. "</b>
      "Piece A2-3 is in the run from box A. It's pipe 2's third piece. Pipe 1 is on your left as you walk the plan from A."
    </li>
    <li>
      <b>"Mark it while it's straight. "</b>
      "Measure every mark from the end that's nearer the run's first box."
    </li>
    <li>
      <b>"Bend in order. "</b>
      "Each mark is where a curve starts. Keep the bender's hook toward the end that you measured from."
    </li>
    <li>
      <b>"Roll it only where it says so. "</b>
      match job.plan.crew.bends {
        :concentric => "A wide bend is several small shots, all the same way. "
        :one_shot => "A bend is one shot unless it's over 90°, and then its shots all go the same way. "
      }
      "“Over” is half a turn. Clockwise is as you look along the pipe, away from the end that you measured from."
    </li>
    <li>
      <b>"The plan is seen from above. "</b>
      "So are left and right. Down is toward the floor. Where the group is shaded, ↓ gives its drop."
    </li>
  </ol>
}

view RunSheet(laid: RunLayout) {
  <section class="run-sheet">
    <header>
      <h3>"Run {laid.name}"</h3>
      <span>"{angle_text(laid.total_bend)} of bend"</span>
    </header>
    if laid.is_over_limit {
      <p class="alert danger">{wording.over_limit(laid, job.plan)}</p>
    }
    for i, flag in laid.flags key i {
      <p class="alert danger">{wording.describe(flag, job.plan)}</p>
    }
    if laid.has_marks() {
      if laid.track.saddle_bend() > 0 { <Saddles laid={laid}/> }
      for i, cut in laid.pipes key i { <PipeSheet laid={laid} cut={cut} index={i}/> }
    } else {
      <p class="empty">"This run has no marks until that's mended on the plan."</p>
    }
  </section>
}

view Saddles(laid: RunLayout) {
  <div class="saddles">
    <h4>
      "From the side"
      <small>"Box {job.plan.route.box_name(laid.run.from)} is toward the left"</small>
    </h4>
    for straight in laid.track.straights key straight.leg {
      for i, saddle in straight.saddles key i { <Profile saddle={saddle} leg={straight.leg}/> }
    }
  </div>
}

view PipeSheet(laid: RunLayout, cut: CutPipe, index: Int) {
  live size = cut.pipe.lane.size

  <div class="pipe-sheet pipe-{index + 1}">
    <h4>
      <span class="pipe-dot">"{index + 1}"</span>
      "{@size.label} EMT"
      <small>
        "{feet_text(cut.pipe.length)} in all, on a {inches_text(job.plan.rack.shoe(@size))} bender radius"
      </small>
    </h4>
    for number, piece in cut.pieces key number {
      <article class="piece">
        <div class="label">
          <h5>{piece_name(job.plan, laid.run, index, number)}</h5>
          <p>
            if piece.length() == job.plan.crew.stock { "Full " } else { "Cut " }
            <b>{inches_text(piece.length())}</b>
          </p>
        </div>
        <div class="work">
          <div class="ruled"><Stick piece={piece} whole={job.plan.crew.stock}/></div>
          if piece.bends.is_empty() { <p class="muted">"Straight, with no bends."</p> }
          for i, step in piece.steps() key i { <BendStep step={step}/> }
        </div>
        <Shapes laid={laid} cut={cut} piece={piece}/>
      </article>
    }
  </div>
}

table roll_text(roll: Roll) -> Str {
  :over             => "Roll over"
  :clockwise        => "Roll a quarter turn clockwise"
  :counterclockwise => "Roll a quarter turn counterclockwise"
}

view BendStep(step: Step) {
  <div class="step">
    <p>
      match step.direction {
        :left => <Icon name={icons.corner_up_left}/>
        :right => <Icon name={icons.corner_up_right}/>
        :down => <Icon name={icons.corner_right_down}/>
        :up => <Icon name={icons.corner_right_up}/>
      }
      <span>
        if step.roll is some(roll) { <em>"{roll_text(roll)}, then "</em> }
        <b>"{angle_text(step.angle)} {step.direction.name}"</b>
      </span>
    </p>
    <ol class="marks">
      for i, mark in step.marks key i {
        <li><b>{inches_text(mark.at)}</b>" "<small>{angle_text(mark.angle)}</small></li>
      }
    </ol>
  </div>
}

// Up and down bends don't show from above, so a piece that has any is shown from the side.
view Shapes(laid: RunLayout, cut: CutPipe, piece: Piece) {
  live dips = piece.bends.any(bend => bend.direction is :down | :up)

  <div class="shapes">
    if piece.bends.any(bend => bend.direction is :left | :right) {
      <Shape points={paths.bent_shape(laid.track, cut, piece)}/>
      if @dips { <small>"from above"</small> }
    }
    if @dips {
      <Shape points={paths.bent_profile(laid.track, cut, piece)}/>
      <small>"from the side"</small>
    }
  </div>
}

// The dot is the end that the marks are measured from.
view Shape(points: List<Point>) {
  <svg class="shape" viewBox={paths.box_round(points)} role="img" aria-label="The finished piece">
    <path d={paths.through(points)}/>
    <path class="start" d="M0 0h0.01"/>
  </svg>
}

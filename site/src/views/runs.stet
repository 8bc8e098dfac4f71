// Each run's total bend against the crew's limit, and its flags.
import icons { Icon }
import widgets/toasts
import ../rules/dragging { Edit }
import ../rules/fixes
import ../rules/flags { Flag }
import ../rules/layout { RunLayout }
import ../rules/length { angle_text, feet_text }
import ../state/editor
import ../state/job
import ./wording

pub view Runs() {
  <section aria-label="Runs">
    <header>
      <h2>"Runs"</h2>
      <span role="status">
        if job.flag_count > 0 {
          <span class="badge danger">{job.flag_count.with_noun("flag", "flags")}</span>
        } else if not job.runs.is_empty() {
          <span class="badge success">"Ready to bend"</span>
        }
      </span>
    </header>
    if job.runs.is_empty() {
      <p class="muted">"A run goes from one box to the next. Place two boxes to make one."</p>
    }
    for i, laid in job.runs key i { <RunCard laid={laid}/> }
  </section>
}

view RunCard(laid: RunLayout) {
  live limit = job.plan.crew.limit_in_tenths()

  <article class="run" class.flagged={laid.flag_count() > 0}>
    <div class="run-title">
      <h3>"Run {laid.name}"</h3>
      <span class="total" class.danger={laid.is_over_limit}>
        <b>{angle_text(laid.total_bend)}</b>" of {angle_text(@limit)}"
      </span>
    </div>
    <Gauge laid={laid} limit={@limit}/>
    if laid.has_marks() { <p class="facts">{facts(laid)}</p> }
    if laid.is_over_limit {
      <Warning text={wording.over_limit(laid, job.plan)}>
        <button class="small" on.click={add_box(laid)}>"Add a box for me"</button>
      </Warning>
    }
    for i, flag in laid.flags key i {
      <Warning text={wording.describe(flag, job.plan)}>
        if flag.problem is :hits(obstacle) and not job.plan.is_box(flag.part) {
          <button class="small" on.click={steer_around(flag, obstacle)}>
            "Steer around {job.plan.obstacle_name(obstacle)}"
          </button>
          if job.plan.obstacles[obstacle].hang_to_clear() is none {
            <button class="small" on.click={editor.go_under(obstacle)}>
              "Go under {job.plan.obstacle_name(obstacle)}"
            </button>
          }
        }
      </Warning>
    }
  </article>
}

fn add_box(laid: RunLayout) {
  apply_fix(
    fixes.relieve(job.plan, laid),
    "No box would help without causing another flag. Try moving the route.",
  )
}

fn steer_around(flag: Flag, obstacle: Int) {
  apply_fix(
    fixes.steer_around(job.plan, flag.part, obstacle),
    "No simple way round was found. Try dragging the route.",
  )
}

fn apply_fix(fix: Edit?, otherwise: Str) { editor.apply(fix else return toasts.show(otherwise)) }

fn facts(laid: RunLayout) -> Text {
  longest = laid.pipes.map(cut => cut.pipe.length).max() else 0
  bends = laid.track.bend_count().with_noun("bend", "bends")
  pieces = laid.pipes.sum(cut => cut.pieces.size).with_noun("piece", "pieces")
  "{bends} · {pieces} · longest pipe {feet_text(longest)}"
}

// Each bend is a block of the bar, and the tick is the limit.
view Gauge(laid: RunLayout, limit: Int) {
  live whole = F64(max(1, max(limit, laid.total_bend)))

  <div class="gauge" class.over={laid.is_over_limit} aria-hidden="true">
    for i, turn in laid.track.turns key i {
      if not turn.is_bend() { continue }
      <span style.width="{F64(turn.angle()) / @whole * 100.0}%"></span>
    }
    <i style.left="{F64(limit) / @whole * 100.0}%"></i>
  </div>
}

view Warning(text: Text, children: view()) {
  <div class="flag">
    <Icon name={icons.triangle_alert}/>
    <p>{text}</p>
    children()
  </div>
}

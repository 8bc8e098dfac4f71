// A page that's meant to be printed, under a title block that says which job it's for.
import icons { Icon }
import ../rules/length { feet_text, inches_text }
import ../state/job

pub view Paper(title: Str, children: view()) {
  live plan = job.plan

  <div class="paper">
    <header>
      <hgroup>
        <p>{title}</p>
        <h2>{@plan.title()}</h2>
      </hgroup>
      <dl>
        <div><dt>"Pipes"</dt><dd>"{@plan.rack.pipes.size} EMT"</dd></div>
        <div><dt>"Gap"</dt><dd>{inches_text(@plan.rack.gap)}</dd></div>
        <div><dt>"Stock"</dt><dd>{feet_text(@plan.crew.stock)}</dd></div>
        <div><dt>"Limit"</dt><dd>"{@plan.crew.bend_limit}°"</dd></div>
        <div><dt>"Bends"</dt><dd>{@plan.crew.bends.label}</dd></div>
      </dl>
      <button class="primary" disabled={job.runs.is_empty()} on.click={Window.print()}>
        <Icon name={icons.printer}/>"Print"
      </button>
    </header>
    if job.runs.is_empty() {
      <p class="empty">"There's nothing to bend yet. Place two boxes on the plan first."</p>
    } else {
      children()
    }
  </div>
}

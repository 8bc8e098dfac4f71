// The screen on which the plan is drawn.
import ../state/job
import ./drawing { Drawing }
import ./runs { Runs }

pub view Workspace() {
  <div class="workspace">
    <div class="board dark">
      <svg viewBox="-18 -18 396 252" role="img" aria-label="Ceiling plan">
        <Drawing plan={job.plan} runs={job.runs} pixel={0.35}/>
      </svg>
    </div>
    <aside><Runs/></aside>
  </div>
}

// The screen on which the plan is drawn.
import ./canvas { Canvas }
import ./runs { Runs }

pub view Workspace() {
  <div class="workspace">
    <div class="board dark">
      <Canvas/>
    </div>
    <aside><Runs/></aside>
  </div>
}

// The screen on which the plan is drawn.
import ./canvas { Canvas }
import ./runs { Runs }
import ./toolbar { Toolbar }

pub view Workspace() {
  <div class="workspace">
    <div class="board dark">
      <Toolbar/>
      <Canvas/>
    </div>
    <aside><Runs/></aside>
  </div>
}

// The screen on which the plan is drawn.
import ./canvas { Canvas }
import ./inspector { Inspector }
import ./pipes { Pipes }
import ./runs { Runs }
import ./settings { CrewRules, JobDetails }
import ./toolbar { Toolbar }
import ./unrolled { Unrolled }

pub view Workspace() {
  <div class="workspace">
    <div class="board dark">
      <Toolbar/>
      <Canvas/>
      <div class="dock">
        <Inspector/>
        <Unrolled/>
      </div>
    </div>
    <aside>
      <Runs/>
      <Pipes/>
      <CrewRules/>
      <JobDetails/>
    </aside>
  </div>
}

import ./rules/layout { lay_out }
import ./rules/samples { Sample }
import ./views/drawing { Drawing }

view Page() {
  live plan = Sample.workshop.plan()

  <main class="dark">
    <svg viewBox="-18 -18 396 252" role="img" aria-label="Ceiling plan">
      <Drawing plan={@plan} runs={lay_out(@plan)} pixel={0.35}/>
    </svg>
  </main>
}

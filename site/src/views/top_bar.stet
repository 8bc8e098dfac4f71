import icons { Icon }
import widgets/menus
import widgets/tabs
import ../rules/samples { Sample }
import ../state/editor
import ../state/job
import ../state/screens { Screen }

pub view TopBar() {
  <header>
    <h1><Logo/><span>"Parallel Conduit Bends"</span></h1>
    <tabs.Tabs
      id="screens"
      class="screens"
      aria-label="Screens"
      items={Screen.all}
      selected={screens.current}
      on.select={screens.show(value)}
    >
      view label(screen) { {screen.label} }
    </tabs.Tabs>
    <div class="actions">
      <button
        class="ghost icon"
        aria-label="Undo"
        data-tip="Undo"
        disabled={not job.can_undo}
        on.click={job.step_back()}
      >
        <Icon name={icons.undo_2}/>
      </button>
      <button
        class="ghost icon"
        aria-label="Redo"
        data-tip="Redo"
        disabled={not job.can_redo}
        on.click={job.step_forward()}
      >
        <Icon name={icons.redo_2}/>
      </button>
      <JobMenu/>
    </div>
  </header>
}

view JobMenu() {
  <menus.Menu>
    view label() { "Job" <Icon name={icons.chevron_down}/> }
    <menus.MenuItem on.click={editor.open(samples.blank(job.saved))}>"New ceiling"</menus.MenuItem>
    <hr/>
    for sample in Sample.all {
      <menus.MenuItem on.click={editor.open(sample.plan())}>{sample.label}</menus.MenuItem>
    }
  </menus.Menu>
}

view Logo() {
  <svg class="logo dark" viewBox="0 0 32 32" aria-hidden="true">
    <rect width="32" height="32" rx="7"/>
    <path class="pipe-1" d="M5 8h5a14 14 0 0 1 14 14v5"/>
    <path class="pipe-2" d="M5 13h5a9 9 0 0 1 9 9v5"/>
    <path class="pipe-3" d="M5 18h5a4 4 0 0 1 4 4v5"/>
  </svg>
}

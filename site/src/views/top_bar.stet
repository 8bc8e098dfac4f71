import icons { Icon }
import uploads
import widgets/menus
import widgets/tabs
import ../rules/samples { Sample }
import ../state/editor
import ../state/files
import ../state/job
import ../state/screens { Screen }
import ./help { Help }

pub view TopBar() {
  var shows_help = false

  <header>
    <h1><Logo/><span>"Parallel Conduit Bends"</span></h1>
    <tabs.Tabs
      id="screens"
      class="screens"
      aria-label="Screens"
      items={Screen.all}
      selected={screens.current}
      on.select={screens.show(value)}
    >
      view label(screen) { {screen.label} }
    </tabs.Tabs>
    <div class="actions">
      <button
        class="ghost icon"
        aria-label="Undo"
        data-tip="Undo"
        disabled={not job.can_undo}
        on.click={job.step_back()}
      >
        <Icon name={icons.undo_2}/>
      </button>
      <button
        class="ghost icon"
        aria-label="Redo"
        data-tip="Redo"
        disabled={not job.can_redo}
        on.click={job.step_forward()}
      >
        <Icon name={icons.redo_2}/>
      </button>
      <button class="ghost icon" aria-label="Help" data-tip="Help" on.click={@shows_help = true}>
        <Icon name={icons.circle_question_mark}/>
      </button>
      <uploads.FileButton
        class="ghost icon"
        aria-label="Open a job file"
        data-tip="Open a job file"
        accept=".json"
        multiple={false}
        on.files={for file in value { files.open(file) }}
      >
        <Icon name={icons.folder_open}/>
      </uploads.FileButton>
      <JobMenu/>
    </div>
  </header>
  if @shows_help { <Help on.close={@shows_help = false}/> }
}

view JobMenu() {
  <menus.Menu>
    view label() { "Job" <Icon name={icons.chevron_down}/> }
    <menus.MenuItem on.click={editor.open(samples.blank(job.saved))}>"New ceiling"</menus.MenuItem>
    <menus.MenuItem on.click={files.download()}>"Save as a file"</menus.MenuItem>
    <hr/>
    for sample in Sample.all {
      <menus.MenuItem on.click={editor.open(sample.plan())}>{sample.label}</menus.MenuItem>
    }
  </menus.Menu>
}

view Logo() {
  <svg class="logo dark" viewBox="0 0 32 32" aria-hidden="true">
    <rect width="32" height="32" rx="7"/>
    <path class="pipe-1" d="M5 8h5a14 14 0 0 1 14 14v5"/>
    <path class="pipe-2" d="M5 13h5a9 9 0 0 1 9 9v5"/>
    <path class="pipe-3" d="M5 18h5a4 4 0 0 1 4 4v5"/>
  </svg>
}

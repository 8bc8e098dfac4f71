import widgets/dialog
import widgets/shortcuts
import ../state/commands

pub view Help(on.close) {
  <dialog.Dialog aria-label="Help" on.close={on.close()}>
    <div class="stack">
      <h2>"How to steer the pipes"</h2>
      <ul>
        <li>
          <b>"Drag a straight part"</b>
          " to slide it. Its angles stay, and beside a box it sidesteps."
        </li>
        <li>
          <b>"Drag a white dot"</b>
          " to move a bend. It snaps to the usual angles unless you hold Shift."
        </li>
        <li><b>"Drag a box,"</b>" and the route follows it."</li>
        <li>
          <b>"Select a beam or a duct"</b>
          " to go under it, and enter how far it hangs below the top of the largest pipe."
          " The plan is shaded where the pipes are low, and ↓ gives their drop."
        </li>
        <li>
          <b>"Scroll or pinch"</b>
          " to zoom in, as far as the pencil marks. Then drag the ceiling to pan."
        </li>
        <li>
          <b>"Tab to a part"</b>
          " to select it. The arrow keys move it, and Enter goes to its measurements."
          " After Escape, they pan."
        </li>
        <li><b>"Type lengths"</b>" as 3' 6 1/2\" or as 42.5. A bare number is in inches."</li>
      </ul>
      <shortcuts.Sheet commands={commands.all}/>
      <button on.click={on.close()}>"Close"</button>
    </div>
  </dialog.Dialog>
}

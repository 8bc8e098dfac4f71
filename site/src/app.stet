import widgets/dialog
import widgets/tabs
import widgets/toasts
import widgets/tooltips
import ./state/commands
import ./state/screens
import ./views/materials { Materials }
import ./views/sheets { Sheets }
import ./views/top_bar { TopBar }
import ./views/workspace { Workspace }

view Page() {
  <div on.keydown={commands.press(event)}>
    <TopBar/>
    <main>
      <tabs.Panel id="screens" class="screen">
        match screens.current {
          :plan => <Workspace/>
          :sheets => <Sheets/>
          :materials => <Materials/>
        }
      </tabs.Panel>
    </main>
    <dialog.ConfirmDialog/>
    <toasts.ToastList/>
    <tooltips.Tooltips/>
  </div>
}

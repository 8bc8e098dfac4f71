import widgets/toasts
import widgets/tooltips
import ./state/commands
import ./views/top_bar { TopBar }
import ./views/workspace { Workspace }

view Page() {
  <div on.keydown={commands.press(event)}>
    <TopBar/>
    <main><Workspace/></main>
    <toasts.ToastList/>
    <tooltips.Tooltips/>
  </div>
}

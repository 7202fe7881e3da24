import widgets/toasts
import widgets/tooltips
import ./state/commands
import ./views/toolbar { Toolbar }
import ./views/workspace { Workspace }

view Page() {
  <div class="app dark" on.keydown={commands.press(event)}>
    <Toolbar/>
    <main><Workspace/></main>
    <toasts.ToastList/>
    <tooltips.Tooltips/>
  </div>
}

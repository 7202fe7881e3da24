import widgets/dialog
import widgets/toasts
import widgets/tooltips
import ./state/commands
import ./views/dialogs { Dialogs }
import ./views/toolbar { Toolbar }
import ./views/workspace { Workspace }

view Page() {
  <div class="app dark" on.keydown={commands.press(event)}>
    <Toolbar/>
    <main><Workspace/></main>
    <Dialogs/>
    <dialog.ConfirmDialog/>
    <toasts.ToastList/>
    <tooltips.Tooltips/>
  </div>
}

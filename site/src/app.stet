import widgets/dialog
import widgets/toasts
import widgets/tooltips
import ./state/commands
import ./state/scene_files
import ./views/dialogs { Dialogs }
import ./views/toolbar { Toolbar }
import ./views/workspace { Workspace }

// Work that isn't in a file is never replaced without a yes.
claim before scene_files.replace_with(_) {
  scene_files.has_unsaved_work returned false or dialog.confirm returned true
}

view Page() {
  <div class="app dark" on.keydown={commands.press(event)}>
    <Toolbar/>
    <main><Workspace/></main>
    <Dialogs/>
    <dialog.ConfirmDialog/>
    <toasts.ToastList/>
    <tooltips.Tooltips/>
  </div>
}

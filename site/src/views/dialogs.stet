import widgets/dialog { Dialog }
import widgets/shortcuts
import ../state/commands { Command, close_dialog, shortcut_for }
import ./pace_dialog { PaceDialog }
import ./stagger_dialog { StaggerDialog }

pub view Dialogs() {
  open = commands.open_dialog else return

  match open {
    :stagger => <StaggerDialog on.close={close_dialog()}/>
    :pace => <PaceDialog on.close={close_dialog()}/>
    :palette => <shortcuts.Palette
      commands={commands.available}
      on.run={commands.run(value)}
      on.close={close_dialog()}
    />
    :help => <Help/>
  }
}

view Help() {
  <Dialog class="help" aria-label="How it works" on.close={close_dialog()}>
    <header><h2>"How it works"</h2><button on.click={close_dialog()}>"Close"</button></header>
    <ul>
      <li>"Once a property has a keyframe, changing it on another frame adds one there."</li>
      <li>"Double-click a property's lane to split its move. The motion stays as it was."</li>
      <li>"Drag keyframes or their bars to retime them. Shift-click selects several."</li>
      <li>
        "On the stage, the round handle scales and the square one resizes. Shift keeps a move straight."
      </li>
      <li>
        "Hold Alt or Option as you drag a layer to move its whole path, and not just this frame."
      </li>
      <li>"Pink ghosts are earlier frames, and blue ones are later."</li>
    </ul>
    <shortcuts.Sheet class="keys" commands={Command.all.map(shortcut_for)}/>
  </Dialog>
}

import ../state/commands
import ./stagger_dialog { StaggerDialog }

pub view Dialogs() {
  dialog = commands.open_dialog else return

  match dialog {
    :stagger => <StaggerDialog on.close={commands.close_dialog()}/>
  }
}

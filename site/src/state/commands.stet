// Everything that a button or a shortcut can do. One table feeds both, so that they agree.
import widgets/shortcuts { Keys }
import ./arranging
import ./document
import ./entries
import ./keyframing
import ./playback
import ./pointing
import ./selection

pub table Command | label: Str                | keys: Keys {
  play            | "Play or pause"           | "space"
  step_back       | "Previous frame"          | "left"
  step_on         | "Next frame"              | "right"
  rewind          | "Go to the start"         | "home"
  ghosts          | "Ghosts of nearby frames" | "o"
  previous_key    | "Previous keyframe"       | ","
  next_key        | "Next keyframe"           | "."
  add_keys        | "Add a keyframe"          | "k"
  stagger         | "Stagger"                 | "s"
  pace            | "Pace"                    | "p"
  earlier         | "Move keyframes earlier"  | "["
  later           | "Move keyframes later"    | "]"
  delete_keys     | "Delete keyframes"        | "delete"
  select_tool     | "Select"                  | "v"
  box_tool        | "Box"                     | "b"
  label_tool      | "Label"                   | "t"
  add_box         | "Add a box"               | "shift+b"
  add_label       | "Add a label"             | "shift+t"
  nudge_left      | "Nudge left"              | "shift+left"
  nudge_right     | "Nudge right"             | "shift+right"
  nudge_up        | "Nudge up"                | "shift+up"
  nudge_down      | "Nudge down"              | "shift+down"
  group           | "Group"                   | "mod+g"
  ungroup         | "Ungroup"                 | "mod+shift+g"
  duplicate       | "Duplicate"               | "mod+d"
  delete_layer    | "Delete layer"            | "delete"
  hand_off        | "Hand off"                | "h"
  undo            | "Undo"                    | "mod+z"
  redo            | "Redo"                    | "mod+shift+z"
  palette         | "Find a command"          | "mod+k"
  help            | "Help"                    | "?"
  cancel          | "Cancel or deselect"      | "escape"
}

pub type Dialog = stagger | pace | palette | help

pub table DockTab | label: Str {
  timeline        | "Timeline"
  table           | "Handoff table"
  css             | "CSS"
}

pub var dock_tab = DockTab.timeline
pub var open_dialog: Dialog? = none
pub live available = Command.all.filter(it => can_run(it)).map(shortcut_for)

pub fn shortcut_for(command: Command) -> shortcuts.Command<Command> {
  shortcuts.Command { id: command, label: command.label, keys: command.keys }
}

pub fn can_run(command: Command) -> Bool {
  match command {
    :earlier | :later | :delete_keys => not selection.pins.is_empty()
    :add_keys | :group | :duplicate | :delete_layer => selection.id is not none
    :ungroup => selection.layer?.kind == :group
    :undo => document.can_undo
    :redo => document.can_redo
    else => true
  }
}

pub fn run(command: Command) {
  // A drag works on one frame and one selection, so only a command that ends it may interrupt.
  if document.is_dragging and command is not :cancel | :undo | :delete_layer { return }
  match command {
    :play => playback.toggle()
    :step_back => playback.go_to(playback.frame - 1)
    :step_on => playback.go_to(playback.frame + 1)
    :rewind => playback.go_to(0)
    :ghosts => playback.toggle_ghosts()
    :previous_key => keyframing.go_to_previous_key()
    :next_key => keyframing.go_to_next_key()
    :add_keys => keyframing.add_keys_at_playhead()
    :stagger => show_dialog(:stagger)
    :pace => show_dialog(:pace)
    :earlier => keyframing.shift_selected(-1)
    :later => keyframing.shift_selected(1)
    :delete_keys => keyframing.delete_selected()
    :select_tool => pointing.pick_tool(none)
    :box_tool => pointing.pick_tool(:box)
    :label_tool => pointing.pick_tool(:text)
    :add_box => arranging.add(:box)
    :add_label => arranging.add(:text)
    :nudge_left => pointing.nudge(:x, -1.0)
    :nudge_right => pointing.nudge(:x, 1.0)
    :nudge_up => pointing.nudge(:y, -1.0)
    :nudge_down => pointing.nudge(:y, 1.0)
    :group => arranging.group()
    :ungroup => arranging.ungroup()
    :duplicate => arranging.duplicate()
    :delete_layer => arranging.delete()
    :hand_off => show_tab(:table)
    :undo => document.undo_step()
    :redo => document.redo_step()
    :palette => show_dialog(:palette)
    :help => show_dialog(:help)
    :cancel => cancel()
  }
}

pub fn show_tab(tab: DockTab) { @dock_tab = tab }

fn show_dialog(dialog: Dialog) {
  playback.pause()
  @open_dialog = dialog
}

pub fn close_dialog() { @open_dialog = none }

fn cancel() {
  if document.is_dragging { return document.cancel_drag() }
  if pointing.tool is not none { return pointing.pick_tool(none) }
  selection.select(if selection.pins.is_empty() { none } else { selection.id })
}

var listener = shortcuts.Listener()

pub fn press(event: KeyEvent) {
  // The key that a Mac calls Delete is Backspace.
  key = if event.key == "Backspace" { KeyEvent { ..event, key: "Delete" } } else { event }

  // Holding Delete on some keyframes mustn't go on to delete their layer.
  if key.key == "Delete" and key.repeat { return }
  command = @listener.press(key, @available) else return
  if key.in_text_field and command != :cancel { run_after_entry(command) } else { run(command) }
}

action run_after_entry(command: Command) {
  queue if running

  await entries.finish()
  run(command)
}

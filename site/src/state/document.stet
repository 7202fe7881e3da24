// The scene that's being edited. Every change goes through here, to be saved and made undoable.
import storage
import extra/undo { History }
import widgets/toasts
import ../rules/examples { Example }
import ../rules/layer { Id, Layer }
import ../rules/scene { Refusal, Scene }

// Only the :unsent area outlasts a crash. Older versions of the page saved in :local, so a scene
// there stands in until the first change.
live older = storage.slot("scene", Example.dialog.scene())
live saved = storage.slot("scene", @older.value, area: :unsent, on.outside_change: forget_history())
var history = History<Scene>.new(max_steps: 200)

// While something is being dragged, this is what letting go would save.
var draft: Scene? = none

pub live scene = @draft else @saved.value
pub live is_dragging = @draft is not none
pub live can_undo = @history.can_undo()
pub live can_redo = @history.can_redo()

// This leaves out a drag's changes, so that the timeline's scale holds still under the pointer.
pub live length = @saved.value.length()

// Makes a change as one step, or says why it can't be made. Returns whether it was made.
pub fn change(make_change: fn(edit Scene) fails Refusal) -> ignorable Bool {
  cancel_drag()
  var changed = copy @saved.value
  make_change(edit changed) catch refusal {
    toasts.show(refusal.reason, kind: :warning)
    return false
  }

  save(changed)
  true
}

pub fn change_layer(id: Id, make_change: fn(edit Layer)) {
  change(it => it.change_layer(id, make_change))
}

pub fn begin_drag() { @draft = @saved.value }

// Each change starts from the scene as it was before the drag, so passing over something does it no
// harm. One that's refused leaves the last that wasn't. Returns whether it was made.
pub fn drag(make_change: fn(edit Scene) fails Refusal) -> ignorable Bool {
  if not @is_dragging { return false }
  var changed = @saved.value
  make_change(edit changed) catch _ { return false }
  @draft = changed
  true
}

pub fn finish_drag() {
  if @draft.take() is some(changed) { save(changed) }
}

pub fn cancel_drag() { @draft = none }

// During a drag, this takes back only the drag.
pub fn undo_step() {
  if @is_dragging { return cancel_drag() }
  var restored = copy @saved.value
  if @history.undo(edit restored) { @saved.set(restored) }
}

pub fn redo_step() {
  cancel_drag()
  var restored = copy @saved.value
  if @history.redo(edit restored) { @saved.set(restored) }
}

fn save(changed: Scene) {
  if changed == @saved.value { return }
  @history.record(@saved.value)
  @saved.set(changed)
}

task report_unreadable {
  run while @saved.is_unreadable or (@saved.found is none and @older.is_unreadable)

  shown = if @older.found is none { "the example" } else { "an older one" }
  toasts.show("Your saved scene couldn't be read, so this is {shown}.", kind: :error, duration: 0s)
}

// Otherwise Undo would erase another tab's work.
fn forget_history() {
  cancel_drag()
  @history.clear()
}

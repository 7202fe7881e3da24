// The scene that's being edited. Every change goes through here, to be saved and made undoable.
import storage
import widgets/toasts
import ../rules/examples { Example }
import ../rules/history { History, Step }
import ../rules/layer { Id, Layer }
import ../rules/scene { Refusal, Scene }

pub fn first_scene() -> Scene { Example.dialog.scene() }

// Only the :unsent area outlasts a crash. Older versions of the page saved in :local, so a scene
// there stands in until the first change.
live older = storage.slot("scene", first_scene())
live saved = storage.slot("scene", @older.value, area: :unsent, on.outside_change: forget_history())
var history = History<Scene>.new(200)

// While something is being dragged, this is what letting go would save.
var draft: Scene? = none

// While one choice after another is tried, this is the scene from before the first.
var trial_start: Scene? = none
live has_trial_step = @trial_start is some(start) and start != @saved.value

pub live scene = @draft else @saved.value
pub live is_dragging = @draft is not none
pub live before_trial = @trial_start else @saved.value
pub live can_undo = @history.can_undo() or @has_trial_step
pub live can_redo = @history.can_redo() and not @has_trial_step

// This leaves out a drag's changes, so that the timeline's scale holds still under the pointer.
pub live length = @saved.value.length()

// Makes a change as one step, or says why it can't be made. Returns whether it was made.
pub fn change(make_change: fn(edit Scene) fails Refusal) -> ignorable Bool {
  save(attempt(@saved.value, make_change) else return false)
  true
}

// Undo can bring back the scene that this replaces, however many steps follow.
pub fn replace_scene(next: Scene) {
  cancel_drag()
  save(next, is_replace: true)
}

// Makes a change in place of the last one that was tried. They're all one step, which lasts until
// `end_trial` or any other change.
pub fn try_out(make_change: fn(edit Scene) fails Refusal) -> Bool {
  changed = attempt(@before_trial, make_change) else return false
  @trial_start = @before_trial
  @saved.set(changed)
  true
}

pub fn end_trial() {
  if @has_trial_step { @history.record(Step { scene: @before_trial }) }
  @trial_start = none
}

fn attempt(take changed: Scene, make_change: fn(edit Scene) fails Refusal) -> Scene? {
  cancel_drag()
  make_change(edit changed) catch refusal {
    toasts.show(refusal.reason, kind: :warning)
    return none
  }

  changed
}

pub fn change_layer(id: Id, make_change: fn(edit Layer)) {
  change(it => it.change_layer(id, make_change))
}

pub fn begin_drag() { @draft = @saved.value }

// Each change starts from the scene as it was before the drag, so passing over something does it no
// harm. One that's refused leaves the last that wasn't. Returns whether it was made.
pub fn drag(make_change: fn(edit Scene) fails Refusal) -> ignorable Bool {
  if not @is_dragging { return false }
  var changed = @saved.value
  make_change(edit changed) catch _ { return false }
  @draft = changed
  true
}

pub fn finish_drag() {
  if @draft.take() is some(changed) { save(changed) }
}

pub fn cancel_drag() { @draft = none }

// During a drag, this takes back only the drag.
pub fn undo_step() {
  if @is_dragging { return cancel_drag() }
  end_trial()
  var restored = copy @saved.value
  if @history.undo(edit restored) { @saved.set(restored) }
}

pub fn redo_step() {
  cancel_drag()
  end_trial()
  var restored = copy @saved.value
  if @history.redo(edit restored) { @saved.set(restored) }
}

fn save(changed: Scene, is_replace: Bool = false) {
  if changed == @saved.value { return }
  end_trial()
  @history.record(Step { scene: @saved.value, is_replace })
  @saved.set(changed)
}

task report_unreadable {
  run while @saved.is_unreadable or (@saved.found is none and @older.is_unreadable)

  shown = if @older.found is none { "the example" } else { "an older one" }
  toasts.show("Your saved scene couldn't be read, so this is {shown}.", kind: :error, duration: 0s)
}

// Otherwise Undo would erase another tab's work.
fn forget_history() {
  cancel_drag()
  @trial_start = none
  @history.clear()
}

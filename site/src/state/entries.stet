// What's typed in a field only reaches the scene when the field is left. That has to come before
// whatever would move the playhead or remove the field, or the entry is misplaced or lost.
import browser

// Leaves the field that has the focus, and waits until its entry has been taken.
pub fn finish() {
  leave_field()
  await next_draw()
}

// A finger's press is handled before the focus moves, and a reload doesn't move it at all.
task leave_field_in_time {
  document.on_pointerdown(
    event => if event.target?.as<Element>()?.matches("input") != true { leave_field() },
    capture: true,
  )

  window.on_beforeunload(_ => leave_field())
}

fn leave_field() {
  if document.active_element is some(focused) and focused.matches("input") { focused.blur() }
}

// What's typed in a field only reaches the scene when the field is left. That has to come before
// whatever would move the playhead or remove the field, or the entry is misplaced or lost.
import browser
import ../rules/layer { Property }

// The property whose entry was taken by the latest press or key, if any was.
pub var just_taken: Property? = none

pub fn mark_taken(property: Property?) { @just_taken = property }

// Leaves the field that has the focus, and waits until its entry has been taken.
pub fn finish() {
  leave_field()
  await next_draw()
}

// A finger's press is handled before the focus moves, and a reload doesn't move it at all.
task leave_field_in_time {
  document.on_pointerdown(
    event => if event.target?.as<Element>()?.matches("input") != true { leave_field() },
    capture: true,
  )

  window.on_beforeunload(_ => leave_field())
}

// These come before the press or the key can end an entry. Enter doesn't count, so that Tab and
// then Enter is one press of a diamond.
task forget_taken {
  window.on_pointerdown(_ => @just_taken = none, capture: true)
  window.on_keydown(event => if event.key != "Enter" { @just_taken = none }, capture: true)
}

fn leave_field() {
  if document.active_element is some(focused) and focused.matches("input") { focused.blur() }
}

// Each field outside a dialog has a `data-shown`, which is what it shows when nothing is typed.
task drop_at_escape {
  // This hears Escape before a tooltip or a shortcut can.
  window.on_keydown(
    event => if event.key == "Escape" and not event.is_composing and drop_entry() {
      event.prevent_default()
      event.stop_immediate_propagation()
    },
    capture: true,
  )

  // If another tab changed the value during an entry, the browser takes putting it back for a
  // change.
  window.on_change(
    event => if event.target?.as<HTMLInputElement>() is some(field)
        and field.value == field.get_attribute("data-shown") {
      event.stop_immediate_propagation()
    },
    capture: true,
  )
}

// Returns whether there was an entry to drop.
fn drop_entry() -> Bool {
  field = document.active_element?.as<HTMLInputElement>() else return false
  typed = field.value
  field.value = field.get_attribute("data-shown") else return false
  field.set_custom_validity("")
  field.value != typed
}

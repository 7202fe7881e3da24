// Everything that's typed outside a dialog is typed in one of these fields, so Escape can drop it.
//
// What's typed over `shown` is an entry. `on.enter` gets it at Enter or when the field is left.
// Stet turns down an entry that isn't of the type of its input's `value`, and that type can't be
// generic, so there's a field for each type.
import browser
import ../rules/layer { FontSize, Radius, Side }
import ../rules/move { Frame, FrameCount }

pub view TextField(shown: Str, on.enter: Text, ...input) {
  <input value={shown} data-shown={shown} on.change={on.enter(value)} .../>
}

pub view DecimalField(shown: F64, on.enter: F64, ...input) {
  <input type="number" step="any" value={shown} data-shown={shown} on.change={on.enter(value)} .../>
}

pub view SideField(shown: Side, on.enter: Side, ...input) {
  <input type="number" value={shown} data-shown={shown} on.change={on.enter(value)} .../>
}

pub view RadiusField(shown: Radius, on.enter: Radius, ...input) {
  <input type="number" value={shown} data-shown={shown} on.change={on.enter(value)} .../>
}

pub view FontSizeField(shown: FontSize, on.enter: FontSize, ...input) {
  <input type="number" value={shown} data-shown={shown} on.change={on.enter(value)} .../>
}

pub view FrameField(shown: Frame, on.enter: Frame, ...input) {
  <input inputmode="numeric" value={shown} data-shown={shown} on.change={on.enter(value)} .../>
}

pub view FrameCountField(shown: FrameCount, on.enter: FrameCount, ...input) {
  <input inputmode="numeric" value={shown} data-shown={shown} on.change={on.enter(value)} .../>
}

// The browser has no record of what a field showed before an entry, so `data-shown` keeps one.
task drop_at_escape {
  // This hears Escape before a tooltip or a shortcut can.
  window.on_keydown(
    event => if event.key == "Escape" and not event.is_composing and drop_entry() {
      event.prevent_default()
      event.stop_immediate_propagation()
    },
    capture: true,
  )

  // If another tab changed the value during an entry, the browser takes putting it back for a
  // change.
  window.on_change(
    event => if event.target?.as<HTMLInputElement>() is some(field)
        and field.value == field.get_attribute("data-shown") {
      event.stop_immediate_propagation()
    },
    capture: true,
  )
}

// Returns whether there was an entry to drop.
fn drop_entry() -> Bool {
  field = document.active_element?.as<HTMLInputElement>() else return false
  typed = field.value
  field.value = field.get_attribute("data-shown") else return false
  field.set_custom_validity("")
  field.value != typed
}

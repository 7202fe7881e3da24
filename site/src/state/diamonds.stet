// A property's field, and the diamond beside it.
//
// Pressing the diamond leaves the field first, which enters what was typed and may add a keyframe.
// That press is meant to keep the value, so it mustn't go on to remove the keyframe.
import browser { window }
import ../rules/layer { Id, Property }
import ./document
import ./playback

// The property whose value was entered by the press that's under way, if any was.
var entered_by_this_press: Property? = none

// These come before a press or a key can leave a field. Enter doesn't count, so that Tab and then
// Enter is one press of a diamond.
task notice_new_press {
  window.on_pointerdown(_ => @entered_by_this_press = none, capture: true)
  window.on_keydown(
    event => if event.key != "Enter" { @entered_by_this_press = none },
    capture: true,
  )
}

pub fn enter_value(id: Id, property: Property, value: F64) {
  document.change_layer(id, layer => layer.set(property, playback.frame, value))
  @entered_by_this_press = property
}

// Adds a keyframe at the playhead, or removes the one that's there.
pub fn press(id: Id, property: Property) {
  playback.pause()
  keeps_entry = @entered_by_this_press.take() == property
  document.change_layer(id, layer => {
    edit track = layer.track(property)
    if track.has_key(playback.frame) and not keeps_entry {
      track.remove_key(playback.frame)
    } else {
      track.add_key(playback.frame)
    }
  })
}

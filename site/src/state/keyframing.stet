// The commands that add, delete, move and go to keyframes.
import ../rules/layer { Id, Property }
import ../rules/move { Frame, Shift }
import ../rules/retime
import ./document
import ./playback
import ./selection

pub fn add_keys(id: Id, properties: [Property], frame: Frame) {
  playback.go_to(frame)
  document.change_layer(
    id,
    layer => for property in properties { layer.track(property).add_key(frame) },
  )
}

// Pins whatever the selected layer animates, or everything if it has no keyframes yet.
pub fn add_keys_at_playhead() {
  layer = selection.layer else return
  add_keys(
    layer.id,
    if layer.is_animated() { layer.animated() } else { Property.all },
    playback.frame,
  )
}

pub fn delete_selected() {
  document.change(scene => retime.remove(edit scene, selection.pins))
  selection.select_pins([])
}

pub fn shift_selected(by: Shift) {
  document.change(scene => selection.select_pins(retime.shift(edit scene, selection.pins, by)))
}

// These two go by the selected layer's keyframes, or else by the whole scene's.
pub fn go_to_previous_key() {
  playback.go_to(stops().filter(it => it < playback.frame).max() else 0)
}

pub fn go_to_next_key() {
  playback.go_to(stops().filter(it => it > playback.frame).min() else document.length)
}

fn stops() -> List<Frame> {
  selection.layer?.key_frames() else document.scene.key_frames()
}

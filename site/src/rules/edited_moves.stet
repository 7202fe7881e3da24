// Finds the moves whose easing is being edited.
import ./curve { Curve }
import ./keyframe { Keyframe }
import ./layer { Id, Layer, Property }
import ./move { Frame }
import ./retime { Pin }
import ./scene { Scene }

// The move from one keyframe to the next.
pub data EditedMove { start: Pin, end: Frame, curve: Curve }

// That's the move at each selected keyframe, or else the layer's moves under the playhead.
pub fn edited_moves(scene: Scene, layer: Layer, pins: [Pin], playhead: Frame) -> List<EditedMove> {
  under_playhead = Property.all.map(property => Pin { layer: layer.id, property, frame: playhead })
  var found = List<EditedMove>()
  for pin in if pins.is_empty() { under_playhead[..] } else { pins } {
    if move_at(scene, pin) is some(move) and not found.has(move) { found.push(move) }
  }

  found
}

// On a keyframe it's the move that leaves, or on the last one, the move that arrives.
fn move_at(scene: Scene, pin: Pin) -> EditedMove? {
  track = (try scene.layer(pin.layer)).track(pin.property)
  next_at = min(track.passed_by(pin.frame), track.keys.size - 1)
  if next_at < 1 or pin.frame > track.keys[next_at].frame { return none }
  (key, next) = (track.keys[next_at - 1], track.keys[next_at])
  EditedMove {
    start: Pin { ..pin, frame: key.frame },
    end: next.frame,
    curve: key.part_until(next).curve(),
  }
}

// Whether the keyframes that start these moves have the curve, and nothing else on the track
// differs.
spec fn is_eased(
  before: Layer,
  after: Layer,
  property: Property,
  changed: [EditedMove],
  curve: Curve,
) -> Bool {
  (was, now) = (before.track(property), after.track(property))
  identical(now.still, was.still) and now.keys.size == was.keys.size and every i, key in was.keys {
    pin = Pin { layer: before.id, property, frame: key.frame }
    is_named = any move in changed { move.start == pin }
    identical(now.keys[i], if is_named { Keyframe { ..key, easing: :curve(curve) } } else { key })
  }
}

pub fn set_curve(edit scene: Scene, changed: [EditedMove], curve: Curve) {
  claim scene.is_like(old scene)
  claim every i, layer in old scene.layers {
    every property: Property { is_eased(layer, scene.layers[i], property, changed, curve) }
  }

  for at, move in changed {
    invariant scene.is_like(old scene)
    invariant every i, layer in old scene.layers {
      every property: Property {
        is_eased(layer, scene.layers[i], property, changed[..at], curve)
      }
    }

    pin = move.start
    scene.change_layer(pin.layer, layer => layer.track(pin.property).set_curve(pin.frame, curve))
  }
}

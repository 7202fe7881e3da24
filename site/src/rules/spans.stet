// Finds the moves whose easing is being edited.
import ./curve { Curve }
import ./keyframe { Keyframe }
import ./layer { Id, Layer, Property }
import ./move { Frame }
import ./retime { Pin }
import ./scene { Scene }

// The move from one keyframe to the next.
pub data Span { start: Pin, end: Frame, curve: Curve }

// That's the move at each selected keyframe, or else the layer's moves under the playhead.
pub fn spans(scene: Scene, layer: Layer, pins: [Pin], playhead: Frame) -> List<Span> {
  under_playhead = Property.all.map(property => Pin { layer: layer.id, property, frame: playhead })
  var found = List<Span>()
  for pin in if pins.is_empty() { under_playhead[..] } else { pins } {
    if span_at(scene, pin) is some(span) and not found.has(span) { found.push(span) }
  }

  found
}

// On a keyframe it's the move that leaves, or on the last one, the move that arrives.
fn span_at(scene: Scene, pin: Pin) -> Span? {
  track = (try scene.layer(pin.layer)).track(pin.property)
  next_at = min(track.passed_by(pin.frame), track.keys.size - 1)
  if next_at < 1 or pin.frame > track.keys[next_at].frame { return none }
  (key, next) = (track.keys[next_at - 1], track.keys[next_at])
  Span {
    start: Pin { ..pin, frame: key.frame },
    end: next.frame,
    curve: key.part_until(next).curve(),
  }
}

// Whether the keyframes that start these spans have the curve, and nothing else on the track
// differs.
spec fn is_eased(
  before: Layer,
  after: Layer,
  property: Property,
  changed: [Span],
  curve: Curve,
) -> Bool {
  (was, now) = (before.track(property), after.track(property))
  identical(now.still, was.still) and now.keys.size == was.keys.size and every i, key in was.keys {
    pin = Pin { layer: before.id, property, frame: key.frame }
    is_named = any span in changed { span.start == pin }
    identical(now.keys[i], if is_named { Keyframe { ..key, easing: :curve(curve) } } else { key })
  }
}

pub fn set_curve(edit scene: Scene, changed: [Span], curve: Curve) {
  claim scene.is_like(old scene)
  claim every i, layer in old scene.layers {
    every property: Property { is_eased(layer, scene.layers[i], property, changed, curve) }
  }

  for at, span in changed {
    invariant scene.is_like(old scene)
    invariant every i, layer in old scene.layers {
      every property: Property {
        is_eased(layer, scene.layers[i], property, changed[..at], curve)
      }
    }

    pin = span.start
    scene.change_layer(pin.layer, layer => layer.track(pin.property).set_curve(pin.frame, curve))
  }
}

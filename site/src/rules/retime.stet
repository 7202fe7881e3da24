// Changes to several keyframes at once, which may be on different tracks.
import ./layer { Id, Layer, Property }
import ./move { Amount, Frame, Shift, last_frame }
import ./scene { Refusal, Scene }
import ./track { sent_to }

// Says which keyframe is meant, which is enough since a track has only one on a frame.
pub data Pin { layer: Id, property: Property, frame: Frame }

pub fn Pin.is_in(self, scene: Scene) -> Bool {
  scene.layer(@layer) is some(layer) and layer.track(@property).has_key(@frame)
}

pub fn pins_of(layer: Layer) -> List<Pin> {
  Property.all.flat_map(property => {
    layer.track(property).keys.map(key => Pin { layer: layer.id, property, frame: key.frame })
  })
}

// The frames that are named on one track.
pub fn frames_on(pins: [Pin], layer: Id, property: Property) -> List<Frame> {
  claim every frame: Frame {
    result.has(frame) == pins.has(Pin { layer, property, frame })
  }

  pins.filter(pin => pin.layer == layer and pin.property == property).map(pin => pin.frame)
}

// Whether the named keyframes of one track have moved and the rest have stayed, each with its value
// and its easing. A track that isn't named is untouched.
spec fn is_retimed(
  before: Layer,
  after: Layer,
  property: Property,
  pins: [Pin],
  by: Shift,
) -> Bool {
  (was, now) = (before.track(property), after.track(property))
  frames = frames_on(pins, before.id, property)
  if frames.is_empty() { return identical(now, was) }
  now.keys.size == was.keys.size
    and every key in was.keys { now.has_copy(key, sent_to(key.frame, frames, by)) }
}

spec fn has_room(layer: Layer, property: Property, pins: [Pin], by: Shift) -> Bool {
  layer.track(property).can_shift(frames_on(pins, layer.id, property), by)
}

// Moves all of the keyframes or none of them, and returns where they are now.
pub fn shift(edit scene: Scene, pins: [Pin], by: Shift) -> ignorable List<Pin> {
  claim if fails { identical(scene, old scene) }
  claim succeeds
    == ((every pin in pins { 0 <= pin.frame + by <= last_frame })
      and every layer in old scene.layers {
        every property: Property { has_room(layer, property, pins, by) }
      })

  claim scene.is_like(old scene)
  claim if succeeds {
    every i, layer in old scene.layers {
      every property: Property { is_retimed(layer, scene.layers[i], property, pins, by) }
    }
  }

  claim if succeeds {
    result.size == pins.size and every i, pin in pins {
      (result[i].layer, result[i].property) == (pin.layer, pin.property)
        and result[i].frame == pin.frame + by
    }
  }

  var moved = List<Pin>()
  for pin in pins {
    frame = Frame.of(pin.frame + by) else fail Refusal { reason: "That's the end of the timeline." }
    moved.push(Pin { ..pin, frame })
  }

  var changed = scene
  for at, layer in scene.layers {
    invariant every i, was in scene.layers {
      every it: Property {
        if i < at {
          has_room(was, it, pins, by) and is_retimed(was, changed.layers[i], it, pins, by)
        } else {
          identical(changed.layers[i].track(it), was.track(it))
        }
      }
    }

    for done, property in Property.all {
      invariant changed.is_like(scene)
      invariant every i, was in scene.layers {
        every it: Property {
          if i < at or (i == at and Int(it) < done) {
            has_room(was, it, pins, by) and is_retimed(was, changed.layers[i], it, pins, by)
          } else {
            identical(changed.layers[i].track(it), was.track(it))
          }
        }
      }

      frames = frames_on(pins, layer.id, property)
      if frames.is_empty() { continue }
      track = layer.track(property).shifted(frames, by)
        else fail Refusal { reason: "{property.label} already has a keyframe on that frame." }
      changed.change_layer(layer.id, it => it.track(property) = track)
    }
  }

  scene = changed
  moved
}

// Whether a track has just the keyframes that weren't named, with their frames and values.
spec fn is_thinned(before: Layer, after: Layer, property: Property, pins: [Pin]) -> Bool {
  every frame: Frame {
    every value: Amount {
      after.track(property).has_key_with(frame, value)
        == (before.track(property).has_key_with(frame, value)
          and not pins.has(Pin { layer: before.id, property, frame }))
    }
  }
}

pub fn remove(edit scene: Scene, pins: [Pin]) {
  claim scene.is_like(old scene)
  claim every i, layer in old scene.layers {
    every property: Property { is_thinned(layer, scene.layers[i], property, pins) }
  }

  for at, pin in pins {
    invariant scene.is_like(old scene)
    invariant every i, layer in old scene.layers {
      every property: Property { is_thinned(layer, scene.layers[i], property, pins[..at]) }
    }

    scene.change_layer(pin.layer, layer => layer.track(pin.property).remove_key(pin.frame))
  }
}

// Changes to several keyframes at once, which may be on different tracks.
import ./layer { Id, Layer, Property }
import ./move { Frame, Shift }
import ./scene { Refusal, Scene }

// Says which keyframe is meant, which is enough since a track has only one on a frame.
pub data Pin { layer: Id, property: Property, frame: Frame }

pub fn Pin.is_in(self, scene: Scene) -> Bool {
  scene.layer(@layer) is some(layer) and layer.track(@property).has_key(@frame)
}

pub fn pins_of(layer: Layer) -> List<Pin> {
  Property.all.flat_map(property => {
    layer.track(property).keys.map(key => Pin { layer: layer.id, property, frame: key.frame })
  })
}

// Moves all of the keyframes or none of them, and returns where they are now.
pub fn shift(edit scene: Scene, pins: [Pin], by: Shift) -> ignorable List<Pin> {
  claim if fails { identical(scene, old scene) }

  var moved = List<Pin>()
  for pin in pins {
    frame = Frame.of(pin.frame + by) else fail Refusal { reason: "That's the end of the timeline." }
    moved.push(Pin { ..pin, frame })
  }

  var changed = scene
  for layer in scene.layers {
    for property in Property.all {
      own = pins.filter(pin => pin.layer == layer.id and pin.property == property)
      if own.is_empty() { continue }
      track = layer.track(property).shifted(own.map(pin => pin.frame), by)
        else fail Refusal { reason: "{property.label} already has a keyframe on that frame." }
      changed.change_layer(layer.id, it => it.track(property) = track)
    }
  }

  scene = changed
  moved
}

pub fn remove(edit scene: Scene, pins: [Pin]) {
  for pin in pins {
    scene.change_layer(pin.layer, layer => layer.track(pin.property).remove_key(pin.frame))
  }
}

// Which keyframes Pace is to move.
import ./layer { Id, Layer, Property }
import ./move { Frame }
import ./scene { Scene }

// A branch is a layer with everything inside it.
pub type Cover = everything | branch(Id) | track(Id, Property)

// What can be covered while this layer is selected, each with its label. The default is first.
pub fn choices(selected: Layer?) -> List<(Text, Cover)> {
  var found: List<(Text, Cover)> = [("The whole scene", :everything)]
  layer = selected else return found
  found.push(("{layer.name}, with everything inside it", :branch(layer.id)))
  for it in layer.animated() {
    found.push(("{layer.name}, {it.label} only", :track(layer.id, it)))
  }

  found
}

pub spec fn Cover.reaches(self, scene: Scene, id: Id) -> Bool {
  match self {
    :everything => true
    :branch(outer) => scene.holds(outer, id)
    :track(own, _) => own == id
  }
}

pub fn Cover.layers(self, scene: Scene) -> List<Layer> {
  claim every layer in result {
    identical(scene.layer(layer.id), some(layer)) and @reaches(scene, layer.id)
  }

  claim every layer in scene.layers {
    if @reaches(scene, layer.id) {
      any found in result { found.id == layer.id }
    }
  }

  match self {
    :everything => scene.layers
    :branch(id) => scene.branch(id) else []
    :track(id, _) => scene.layers.filter(layer => layer.id == id)
  }
}

pub fn Cover.properties(self) -> List<Property> {
  claim every property: Property {
    result.has(property) == if self is :track(_, own) { own == property }
  }

  if self is :track(_, property) { [property] } else { Property.all }
}

// The frames of the first and the last covered keyframe on these layers, if there are any.
pub fn Cover.span(self, layers: [Layer]) -> (Frame, Frame)? {
  claim every layer in layers {
    every property in @properties() {
      every key in layer.track(property).keys {
        result is some((first, last)) and first <= key.frame <= last
      }
    }
  }

  claim if result is some((first, last)) {
    every end in [first, last] {
      any layer in layers {
        any property in @properties() { layer.track(property).has_key(end) }
      }
    }
  }

  frames = layers.flat_map(layer => @properties().flat_map(it => layer.track(it).frames()))
  prove every frame in frames {
    any layer in layers {
      any it in @properties() { layer.track(it).has_key(frame) }
    }
  }

  prove every layer in layers {
    every it in @properties() {
      every key in layer.track(it).keys { frames.has(key.frame) }
    }
  }

  (try frames.min(), try frames.max())
}

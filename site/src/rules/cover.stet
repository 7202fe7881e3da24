// Which keyframes Pace is to move.
import ./layer { Id, Layer, Property }
import ./move { Frame }
import ./scene { Scene }

// A branch is a layer with everything inside it.
pub type Cover = everything | branch(Id) | track(Id, Property)

// What can be covered while this layer is selected, each with its label. The default is first.
pub fn choices(selected: Layer?) -> List<(Text, Cover)> {
  var found: List<(Text, Cover)> = [("The whole scene", :everything)]
  layer = selected else return found
  found.push(("{layer.name}, with everything inside it", :branch(layer.id)))
  for it in layer.animated() {
    found.push(("{layer.name}, {it.label} only", :track(layer.id, it)))
  }

  found
}

pub fn Cover.layers(self, scene: Scene) -> List<Layer> {
  match self {
    :everything => scene.layers
    :branch(id) => scene.branch(id) else []
    :track(id, _) => scene.layers.filter(layer => layer.id == id)
  }
}

pub fn Cover.properties(self) -> List<Property> {
  if self is :track(_, property) { [property] } else { Property.all }
}

// The frames of the first and the last covered keyframe on these layers, if there are any.
pub fn Cover.span(self, layers: [Layer]) -> (Frame, Frame)? {
  frames = layers.flat_map(layer => @properties().flat_map(it => layer.track(it).frames()))
  (try frames.min(), try frames.max())
}

// What's selected. Undo can take any of it away, so it's always looked up in the current scene.
import ../rules/layer { Id, Layer }
import ../rules/retime { Pin }
import ../rules/scene { Scene }
import ./document

var chosen: Id? = star_of(document.scene)
var chosen_pins: List<Pin> = []

pub live layer: Layer? = if @chosen is some(chosen) { document.scene.layer(chosen) } else { none }
pub live id: Id? = @layer?.id

pub fn select(layer_id: Id?) {
  @chosen = layer_id
  @chosen_pins = []
}

// The layer that has the most animated properties, which is a good one to begin with.
pub fn star_of(scene: Scene) -> Id? { scene.layers.min_by(it => -it.animated().size)?.id }

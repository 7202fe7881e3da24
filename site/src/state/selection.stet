// What's selected. Undo can take any of it away, so it's always looked up in the current scene.
import ../rules/layer { Id, Layer }
import ../rules/retime { Pin }
import ../rules/scene { Scene }
import ./document

var chosen: Id? = star_of(document.scene)
var chosen_pins: List<Pin> = []

pub live layer: Layer? = if @chosen is some(chosen) { document.scene.layer(chosen) } else { none }
pub live id: Id? = @layer?.id
pub live pins = @chosen_pins.filter(pin => pin.is_in(document.scene))

pub fn select(layer_id: Id?, take pins: List<Pin> = []) {
  @chosen = layer_id
  @chosen_pins = pins
}

pub fn select_pins(wanted: [Pin]) { @chosen_pins = wanted }

pub fn toggle_pins(toggled: [Pin]) {
  others = @pins.filter(pin => not toggled.has(pin))
  @chosen_pins = if has_all(toggled) { others } else { others + toggled }
}

pub fn has_all(wanted: [Pin]) -> Bool { wanted.all(pin => @pins.has(pin)) }

// The layer that has the most animated properties, which is a good one to begin with.
pub fn star_of(scene: Scene) -> Id? { scene.layers.min_by(it => -it.animated().size)?.id }

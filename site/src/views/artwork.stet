// Draws a scene's layers as they are at the playhead.
import ../rules/layer { Id, Layer, Look }
import ../rules/numbers { short }
import ../rules/pose { Pose }
import ../state/document
import ../state/playback
import ./onion_skin { Ghosts }

// Layers are nested here as they are in the scene, so that a group fades as one, as it would in
// CSS.
pub view Artwork(parent: Id?) {
  live layers = document.scene.children(parent)

  for layer in @layers {
    pose = layer.pose_at(playback.frame)
    if playback.shows_ghosts { <Ghosts layer={layer}/> }
    <g data-layer={layer.name} transform={transform(pose)} opacity={short(pose.opacity, places: 3)}>
      match layer.kind {
        :box => <Box look={layer.look}/>
        :text => <Words layer={layer}/>
        :group => {}
      }
      <Artwork parent={layer.id}/>
    </g>
  }
}

pub fn transform(pose: Pose) -> Text {
  "translate({short(pose.x)} {short(pose.y)}) scale({short(pose.scale, places: 5)})"
}

// In SVG a larger radius would make an ellipse, where CSS makes a pill.
pub fn corner_radius(look: Look) -> F64 {
  min(F64(look.radius), F64(min(look.width, look.height)) / 2.0)
}

view Box(look: Look) {
  <rect
    class.shadow={look.has_shadow}
    width={look.width}
    height={look.height}
    rx={corner_radius(look)}
    fill={look.color}
  />
}

// A label with no words shows its name, so that it can't be lost.
pub view Words(layer: Layer) {
  look = layer.look

  <text
    x={if look.is_centered { F64(look.width) / 2.0 } else { 0.0 }}
    y={F64(look.height) / 2.0}
    fill={look.color}
    font-size={look.font_size}
    class.bold={look.is_bold}
    class.centered={look.is_centered}
  >
    if look.words.is_blank() { {layer.name} } else { {look.words} }
  </text>
}

// Draws the ghosts of nearby frames, and the selected layer's trail.
import ../rules/ghosts { ghosts, trail }
import ../rules/layer { Id }
import ../rules/numbers { short }
import ../state/document
import ../state/playback
import ./artwork { Words, corner_radius, transform }

pub view Ghosts() {
  for ghost in ghosts(document.scene, playback.frame) key (ghost.layer, ghost.offset) {
    layer = document.scene.layer(ghost.layer) else continue
    nearness = 1.0 - F64(ghost.offset.abs()) / 14.0
    <g
      class="ghost-frame"
      class.later={ghost.offset > 0}
      data-ghost="{layer.name} {ghost.offset}"
      transform={transform(ghost.pose)}
      opacity={short(nearness * (0.4 + 0.6 * ghost.pose.opacity))}
    >
      if layer.kind == :text {
        <Words layer={layer}/>
      } else {
        <rect width={layer.look.width} height={layer.look.height} rx={corner_radius(layer.look)}/>
      }
    </g>
  }
}

// There's a dot for each frame, so they bunch up where the layer is slow.
pub view Trail(id: Id) {
  live points = trail(document.scene, id, playback.frame)
  live dots = @points.map(point => "M{short(point.x)} {short(point.y)}h0").join("")

  <path class="halo" d={@dots}/>
  <path class="trail" d={@dots}/>
}

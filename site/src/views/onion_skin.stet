// Draws the ghosts of nearby frames, and the selected layer's trail.
import ../rules/ghosts { ghosts, trail }
import ../rules/layer { Id, Layer }
import ../rules/numbers { short }
import ../state/document
import ../state/playback
import ./artwork { Words, corner_radius, transform }

pub view Ghosts(layer: Layer) {
  for ghost in ghosts(layer, playback.frame) {
    <g
      class="ghost-frame"
      class.later={ghost.offset > 0}
      data-ghost="{layer.name} {ghost.offset}"
      transform={transform(ghost.pose)}
      opacity={short(ghost.strength())}
    >
      <Silhouette layer={layer}/>
    </g>
  }
}

// A group draws nothing of its own, so its contents stand in for it.
view Silhouette(layer: Layer) {
  look = layer.look

  match layer.kind {
    :box => <rect
      width={look.width}
      height={look.height}
      rx={corner_radius(look)}
      fill={look.color}
    />
    :text => <Words layer={layer}/>
    :group => for child in document.scene.children(layer.id) {
      <g transform={transform(child.pose_at(playback.frame))}><Silhouette layer={child}/></g>
    }
  }
}

// Ghosts are behind their layers. The selected layer's are also outlined in front, where none is
// hidden.
pub view Tracing(layer: Layer) {
  live parent = document.scene.pose_at(document.scene.parent(layer.id), playback.frame)

  <g class="outlines" transform={transform(@parent)}><Ghosts layer={layer}/></g>
  <Trail id={layer.id}/>
}

// There's a dot for each frame, so they bunch up where the layer is slow.
view Trail(id: Id) {
  live points = trail(document.scene, id, playback.frame)
  live dots = @points.map(point => "M{short(point.x)} {short(point.y)}h0").join("")

  <path class="halo" d={@dots}/>
  <path class="trail" d={@dots}/>
}

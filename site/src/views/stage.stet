import ../rules/layer { Layer }
import ../rules/numbers { short }
import ../rules/pose { Point, Pose }
import ../rules/scene { stage_height, stage_width }
import ../rules/staging { margin, scale_handle, view_height, view_width }
import ../state/document
import ../state/playback
import ../state/pointing
import ../state/selection
import ./artwork { Artwork }
import ./onion_skin { Tracing }
import ./pressable { Pressable }

const crosshairs = "M0 -10a10 10 0 0 0 0 20a10 10 0 0 0 0 -20M0 -15v30M-15 0h30"

pub view Stage() {
  <Pressable
    class="stage"
    class.drawing={pointing.tool is not none}
    tracker={pointing.tracker}
    on.press={pointing.begin(value)}
    on.drag={pointing.drag(value)}
    on.release={pointing.release(value)}
  >
    <svg
      id="stage"
      role="img"
      tabindex="-1"
      aria-label="Stage"
      viewBox="{-margin} {-margin} {view_width} {view_height}"
    >
      // This inner drawing clips the layers to the stage.
      <svg width={stage_width} height={stage_height}>
        <rect width={stage_width} height={stage_height} fill="#f3f2f9"/>
        <Artwork parent={none}/>
      </svg>
      if playback.shows_ghosts and selection.layer is some(layer) { <Tracing layer={layer}/> }
      if not playback.is_playing and selection.layer is some(layer) {
        <Handles layer={layer} pose={document.scene.pose_at(layer.id, playback.frame)}/>
      }
    </svg>
    if document.scene.layers.is_empty() {
      <p class="invitation">"Choose Box or Label above, and drag here to draw it."</p>
    }
  </Pressable>
}

view Handles(layer: Layer, pose: Pose) {
  area = layer.area(pose)
  (knob, corner) = (scale_handle(layer, pose), area.far_corner())

  <rect class="outline" x={area.x} y={area.y} width={area.width} height={area.height}/>
  if layer.look.origin != :center { <OriginMark at={pose.outward(layer.pivot())}/> }
  <circle class="handle" class.rightward={knob.x > area.x} cx={knob.x} cy={knob.y} r="5.5">
    <title>"Scale"</title>
  </circle>
  <rect class="handle" x={corner.x - 5.0} y={corner.y - 5.0} width="10" height="10">
    <title>"Resize"</title>
  </rect>
}

// It's wider than a handle, since it may be under one.
view OriginMark(at: Point) {
  <g class="origin" transform="translate({short(at.x)} {short(at.y)})">
    <path class="halo" d={crosshairs}/>
    <path d={crosshairs}/>
  </g>
}

// Pressing and dragging on the stage.
import ../rules/layer { Id, Kind, Property }
import ../rules/new_layers
import ../rules/pose { Area, Point }
import ../rules/scene { Scene }
import ../rules/staging { point_under }
import ./document
import ./playback
import ./presses { Press, press_tracker }
import ./selection

pub const handle_reach = 8.0

type Gesture = draw(Kind) | slide(Id) | resize(Id) | scale(Id) | nothing

// What a press draws. With none, it selects.
pub var tool: Kind? = none
pub live tracker = press_tracker(:stage)

// What the latest press set out to do.
var gesture = Gesture.nothing

pub fn pick_tool(kind: Kind?) { @tool = kind }

pub fn begin(event: PointerEvent) {
  playback.pause()
  document.begin_drag()
  @gesture = gesture_at(point_under(event))
  if @gesture is :slide(id) { selection.select(id) }
}

pub fn drag(press: Press) { document.drag(scene => apply(edit scene, press)) }

pub fn release(press: Press) {
  if @gesture is :draw(kind) {
    @tool = none
    is_drawn = document.change(scene => apply(edit scene, press))
    if is_drawn and kind == :text { Window.focus("words") }
    return
  }

  document.finish_drag()
  if press.is_click and @gesture is :slide(_) | :nothing {
    selection.select(staging.layer_at(document.scene, point_under(press.latest), playback.frame))
  }
}

pub fn nudge(axis: Property, distance: F64) {
  id = selection.id else return
  playback.pause()
  document.change_layer(id, layer => staging.nudge(edit layer, axis, distance, playback.frame))
}

fn gesture_at(point: Point) -> Gesture {
  if @tool is some(kind) { return :draw(kind) }
  hit = staging.layer_at(document.scene, point, playback.frame)
  if selection.layer is some(layer) {
    (id, pose) = (layer.id, document.scene.pose_at(layer.id, playback.frame))
    area = layer.area(pose)
    to_resize = point.distance_to(area.far_corner())
    to_scale = point.distance_to(staging.scale_handle(layer, pose))

    // Top left puts both handles on one edge, where on a thin layer either is within reach.
    prefers_scale = layer.look.origin == :top_left and to_scale < to_resize
    if to_resize <= handle_reach and not prefers_scale { return :resize(id) }
    if to_scale <= handle_reach { return :scale(id) }
    if area.has(point) and not covers(hit, id) { return :slide(id) }
  }

  if hit is some(id) { :slide(id) } else { :nothing }
}

// The selected layer can be dragged by its contents, or while it's invisible. Only a stranger in
// front of it takes the press away.
fn covers(hit: Id?, selected: Id) -> Bool {
  front = document.scene.position(hit else return false) else return false
  front > (document.scene.position(selected) else 0)
    and not document.scene.lineage(hit).has(selected)
}

fn apply(edit scene: Scene, press: Press) {
  (start, point) = (point_under(press.landing), point_under(press.latest))
  var by = Point { x: point.x - start.x, y: point.y - start.y }
  if press.latest.shift {
    if by.x.abs() < by.y.abs() { by.x = 0.0 } else { by.y = 0.0 }
  }

  frame = playback.frame
  match @gesture {
    :draw(kind) => selection.select(new_layers.draw(edit scene, kind, Area(start, point), frame))
    :slide(id) if press.latest.alt => staging.slide_throughout(edit scene, id, by, frame)
    :slide(id) => staging.slide(edit scene, id, by, frame)
    :resize(id) => staging.resize(edit scene, id, by, frame)
    :scale(id) => staging.scale_to(edit scene, id, point, frame)
    :nothing => {}
  }
}

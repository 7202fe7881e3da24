// Pressing and dragging on the stage.
import ../rules/layer { Id, Kind, Property }
import ../rules/pose { Area, Point }
import ../rules/scene { Scene }
import ../rules/staging
import ./document
import ./playback
import ./selection

pub const handle_reach = 8.0

// A mouse that strays by less than this is still clicking. A finger's slack is in fingers.stet.
const slack = 3.0

type Gesture = draw(Kind) | slide(Id) | resize(Id) | scale(Id) | nothing
data Press { gesture: Gesture, pointer: Int, start: Point, has_moved: Bool = false }

// What a press draws. With none, it selects.
pub var tool: Kind? = none
var held: Press? = none

pub fn pick_tool(kind: Kind?) { @tool = kind }

pub fn press(event: PointerEvent, point: Point) {
  if event.button != 0 { return }
  playback.pause()
  document.begin_drag()
  gesture = gesture_at(point)
  if gesture is :slide(id) { selection.select(id) }
  @held = Press { gesture, pointer: event.id, start: point }
}

pub fn drag(event: PointerEvent, point: Point) {
  pressed = press_of(event) else return
  if not event.touch and not pressed.has_moved and pressed.start.distance_to(point) < slack {
    return
  }

  @held = Press { ..pressed, has_moved: true }
  document.drag(scene => apply(edit scene, pressed, point, event))
}

pub fn release(event: PointerEvent, point: Point) {
  pressed = press_of(event) else return
  @held = none
  if pressed.gesture is :draw(kind) {
    @tool = none
    is_drawn = document.change(scene => apply(edit scene, pressed, point, event))
    if is_drawn and kind == :text { Window.focus("words") }
    return
  }

  document.finish_drag()
  if not pressed.has_moved and pressed.gesture is :slide(_) | :nothing {
    selection.select(staging.layer_at(document.scene, point, playback.frame))
  }
}

pub fn cancel() {
  @held = none
  document.cancel_drag()
}

pub fn nudge(axis: Property, distance: F64) {
  id = selection.id else return
  playback.pause()
  document.change_layer(id, layer => staging.nudge(edit layer, axis, distance, playback.frame))
}

// A press is forgotten once its drag has been abandoned, as by Escape or Undo.
fn press_of(event: PointerEvent) -> Press? {
  if not document.is_dragging { @held = none }
  if @held?.pointer == event.id { @held } else { none }
}

fn gesture_at(point: Point) -> Gesture {
  if @tool is some(kind) { return :draw(kind) }
  hit = staging.layer_at(document.scene, point, playback.frame)
  if selection.layer is some(layer) {
    (id, pose) = (layer.id, document.scene.pose_at(layer.id, playback.frame))
    area = layer.area(pose)
    to_resize = point.distance_to(area.far_corner())
    to_scale = point.distance_to(staging.scale_handle(layer, pose))

    // Top left puts both handles on one edge, where on a thin layer either is within reach.
    prefers_scale = layer.look.origin == :top_left and to_scale < to_resize
    if to_resize <= handle_reach and not prefers_scale { return :resize(id) }
    if to_scale <= handle_reach { return :scale(id) }
    if area.has(point) and not covers(hit, id) { return :slide(id) }
  }

  if hit is some(id) { :slide(id) } else { :nothing }
}

// The selected layer can be dragged by its contents, or while it's invisible. Only a stranger in
// front of it takes the press away.
fn covers(hit: Id?, selected: Id) -> Bool {
  front = document.scene.position(hit else return false) else return false
  front > (document.scene.position(selected) else 0)
    and not document.scene.lineage(hit).has(selected)
}

fn apply(edit scene: Scene, pressed: Press, point: Point, event: PointerEvent) {
  var by = Point { x: point.x - pressed.start.x, y: point.y - pressed.start.y }
  if event.shift {
    if by.x.abs() < by.y.abs() { by.x = 0.0 } else { by.y = 0.0 }
  }

  frame = playback.frame
  match pressed.gesture {
    :draw(kind) =>
      selection.select(staging.draw(edit scene, kind, Area(pressed.start, point), frame))
    :slide(id) if event.alt => staging.slide_throughout(edit scene, id, by, frame)
    :slide(id) => staging.slide(edit scene, id, by, frame)
    :resize(id) => staging.resize(edit scene, id, by, frame)
    :scale(id) => staging.scale_to(edit scene, id, point, frame)
    :nothing => {}
  }
}

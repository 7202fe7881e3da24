// What pointing and dragging on the stage mean. Points here are in the stage's pixels.
import ./layer { Id, Layer, Property, side_near }
import ./move { Conversion, Frame }
import ./pose { Point, Pose }
import ./scene { Scene, stage_height, stage_width }

// The stage is drawn with a margin around it.
pub const margin = 20.0
pub const view_width = stage_width + 2.0 * margin
pub const view_height = stage_height + 2.0 * margin

// The drawing is as large as fits in the event's element, and is centered there.
pub fn point_under(event: PointerEvent) -> Point {
  zoom = max(min(event.width / view_width, event.height / view_height), 0.01)
  Point {
    x: stage_width / 2.0 + (event.x - event.width / 2.0) / zoom,
    y: stage_height / 2.0 + (event.y - event.height / 2.0) / zoom,
  }
}

// The topmost box or label that can be seen at a point.
pub fn layer_at(scene: Scene, point: Point, frame: Frame) -> Id? {
  scene.layers.last_where(layer => {
    pose = scene.pose_at(layer.id, frame)
    layer.kind != :group and pose.is_visible() and layer.area(pose).has(point)
  })?.id
}

pub fn slide(edit scene: Scene, id: Id, by: Point, frame: Frame) {
  parent = scene.pose_at(scene.parent(id), frame)
  if parent.is_collapsed() { return }
  scene.change_layer(id, layer => {
    nudge(edit layer, :x, by.x / parent.scale, frame)
    nudge(edit layer, :y, by.y / parent.scale, frame)
  })
}

// Moves a layer on every frame, by moving all of its keyframes.
pub fn slide_throughout(edit scene: Scene, id: Id, by: Point, frame: Frame) {
  parent = scene.pose_at(scene.parent(id), frame)
  if parent.is_collapsed() { return }
  scene.change_layer(id, layer => {
    x = layer.x.converted(Conversion { plus: (by.x / parent.scale).round() }) else return
    y = layer.y.converted(Conversion { plus: (by.y / parent.scale).round() }) else return
    (layer.x, layer.y) = (x, y)
  })
}

// An axis that isn't moved is left alone, so that it gets no needless keyframe.
pub fn nudge(edit layer: Layer, axis: Property, distance: F64, frame: Frame) {
  if distance.abs() < 0.5 { return }
  layer.set(axis, frame, (layer.shown_at(axis, frame) + distance).round())
}

// Moves a layer's bottom right corner. A size isn't animated, so this affects every frame.
pub fn resize(edit scene: Scene, id: Id, by: Point, frame: Frame) {
  (own, parent) = (scene.pose_at(id, frame), scene.pose_at(scene.parent(id), frame))
  if own.is_collapsed() { return }

  // The origin's share of any growth moves it, in the parent's pixels. The rest is in the layer's
  // own.
  scene.change_layer(id, layer => {
    origin = layer.look.origin
    across = origin.across * parent.scale + (1.0 - origin.across) * own.scale
    down = origin.down * parent.scale + (1.0 - origin.down) * own.scale
    layer.look.width = side_near(F64(layer.look.width) + by.x / across)
    layer.look.height = side_near(F64(layer.look.height) + by.y / down)
  })
}

// The Scale handle is on a top corner, and never on the origin, which scaling doesn't move.
pub fn scale_handle(layer: Layer, pose: Pose) -> Point {
  area = layer.area(pose)
  Point { x: if layer.look.origin == :top_left { area.far_corner().x } else { area.x }, y: area.y }
}

// Scales a layer so that its Scale handle is as far from its origin as this point is.
pub fn scale_to(edit scene: Scene, id: Id, point: Point, frame: Frame) {
  pivot = scene.pose_at(id, frame).outward(scene.layer(id)?.pivot() else return)
  parent = scene.pose_at(scene.parent(id), frame)
  if parent.is_collapsed() { return }
  reach = point.distance_to(pivot) / parent.scale
  scene.change_layer(id, layer => {
    full_reach = scale_handle(layer, Pose {}).distance_to(layer.pivot())
    layer.set(:scale, frame, (100.0 * reach / full_reach).round())
  })
}

// What pointing and dragging on the stage mean. Points here are in the stage's pixels.
import ./layer { Id, Kind, Layer, Look, Property, Side, hex, longest_side }
import ./move { Conversion, Frame }
import ./pose { Area, Point }
import ./scene { Place, Scene, stage_height, stage_width }

// The topmost box or label that can be seen at a point.
pub fn layer_at(scene: Scene, point: Point, frame: Frame) -> Id? {
  scene.layers.last_where(layer => {
    pose = scene.pose_at(layer.id, frame)
    layer.kind != :group and pose.is_visible() and layer.area(pose).has(point)
  })?.id
}

// Adds a box or a label, nested in the box that it's drawn on. A mere click gives it a usual size.
pub fn draw(edit scene: Scene, kind: Kind, area: Area, frame: Frame) -> Id {
  parent = holder_of(scene, area, frame)
  pose = scene.pose_at(parent, frame)
  inside = Area(pose.inward(area.corner()), pose.inward(area.far_corner()))
  var look = usual_look(kind)
  if max(area.width, area.height) >= 6.0 {
    (look.width, look.height) = (side_near(inside.width), side_near(inside.height))
  }

  var layer = Layer(kind, scene.unused_name(kind.label), 0.0, 0.0, look)
  layer.set(:x, frame, inside.x.round())
  layer.set(:y, frame, inside.y.round())
  scene.add(layer, Place { parent })
}

// Adds a box or a label of a usual size, in the middle of a layer or of the stage.
pub fn add_centered(edit scene: Scene, kind: Kind, parent: Layer?) -> Id {
  look = usual_look(kind)
  width = parent.map(it => F64(it.look.width)) else stage_width
  height = parent.map(it => F64(it.look.height)) else stage_height
  x = ((width - F64(look.width)) / 2.0).round()
  y = ((height - F64(look.height)) / 2.0).round()
  scene.add(Layer(kind, scene.unused_name(kind.label), x, y, look), Place { parent: parent?.id })
}

table usual_look(kind: Kind) -> Look {
  :text => Look { width: 120, height: 24, font_size: 17 }
  else  => Look { width: 120, height: 80, color: hex(0x9d92ff), radius: 12 }
}

// A see-through box, such as a backdrop, would fade what's drawn on it, so that goes on the stage.
fn holder_of(scene: Scene, area: Area, frame: Frame) -> Id? {
  under = try scene.layers.last_where(layer => {
    pose = scene.pose_at(layer.id, frame)
    covers = layer.area(pose).has(area.corner()) and layer.area(pose).has(area.far_corner())
    layer.kind == :box and pose.is_visible() and covers
  })

  if scene.pose_at(under.id, frame).opacity > 0.99 { under.id } else { none }
}

pub fn slide(edit scene: Scene, id: Id, by: Point, frame: Frame) {
  parent = scene.pose_at(scene.parent(id), frame)
  if parent.is_collapsed() { return }
  scene.change_layer(id, layer => {
    nudge(edit layer, :x, by.x / parent.scale, frame)
    nudge(edit layer, :y, by.y / parent.scale, frame)
  })
}

// Moves a layer on every frame, by moving all of its keyframes.
pub fn slide_throughout(edit scene: Scene, id: Id, by: Point, frame: Frame) {
  parent = scene.pose_at(scene.parent(id), frame)
  if parent.is_collapsed() { return }
  scene.change_layer(id, layer => {
    x = layer.x.converted(Conversion { plus: (by.x / parent.scale).round() }) else return
    y = layer.y.converted(Conversion { plus: (by.y / parent.scale).round() }) else return
    (layer.x, layer.y) = (x, y)
  })
}

// An axis that isn't moved is left alone, so that it gets no needless keyframe.
pub fn nudge(edit layer: Layer, axis: Property, distance: F64, frame: Frame) {
  if distance.abs() < 0.5 { return }
  layer.set(axis, frame, (layer.shown_at(axis, frame) + distance).round())
}

// Moves a layer's bottom right corner. A size isn't animated, so this affects every frame.
pub fn resize(edit scene: Scene, id: Id, by: Point, frame: Frame) {
  (own, parent) = (scene.pose_at(id, frame), scene.pose_at(scene.parent(id), frame))
  if own.is_collapsed() { return }

  // Half of any growth moves the center, in the parent's pixels, and half is in the layer's own.
  rate = (own.scale + parent.scale) / 2.0
  scene.change_layer(id, layer => {
    layer.look.width = side_near(F64(layer.look.width) + by.x / rate)
    layer.look.height = side_near(F64(layer.look.height) + by.y / rate)
  })
}

// Scales a layer so that its corners are as far from its center as this point is.
pub fn scale_to(edit scene: Scene, id: Id, point: Point, frame: Frame) {
  center = scene.area_at(id, frame)?.center() else return
  parent = scene.pose_at(scene.parent(id), frame)
  if parent.is_collapsed() { return }
  reach = point.distance_to(center) / parent.scale
  scene.change_layer(id, layer => {
    full_reach = F64(layer.look.width).hypot(F64(layer.look.height)) / 2.0
    layer.set(:scale, frame, (100.0 * reach / full_reach).round())
  })
}

fn side_near(length: F64) -> Side { length.round().to_int_clamped(1, longest_side) }

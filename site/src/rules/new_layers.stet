// Chooses a new box's or label's parent, place, size and color.
import colors { Color }
import ./layer { Id, Kind, Layer, Look, hex, side_near }
import ./move { Frame }
import ./pose { Area, Point, Pose }
import ./scene { Place, Scene, stage_height, stage_width }

// Adds a box or a label, nested in the box that it's drawn on. The area is in the stage's pixels,
// and a mere click gives it a usual size.
pub fn draw(edit scene: Scene, kind: Kind, area: Area, frame: Frame) -> Id {
  parent = holder_of(scene, area, frame)
  pose = scene.pose_at(parent, frame)
  inside = Area(pose.inward(area.corner()), pose.inward(area.far_corner()))
  var look = usual_look(kind)
  if max(area.width, area.height) >= 6.0 {
    (look.width, look.height) = (side_near(inside.width), side_near(inside.height))
  }

  add_new(edit scene, kind, look, Point { x: inside.x.round(), y: inside.y.round() }, parent, frame)
}

// Adds a box or a label in the middle of a layer or of the stage. It's of a usual size, unless it
// would hide the box that it's in.
pub fn add_centered(edit scene: Scene, kind: Kind, parent: Layer?, frame: Frame) -> Id {
  middle = parent?.area(Pose {}).center() else Point { x: stage_width / 2.0, y: stage_height / 2.0 }
  var look = usual_look(kind), area = centered(look, middle)
  if kind == :box and room_in(scene, parent?.id, frame) is some(room) {
    (width, height) = (room.width * 2.0 / 3.0, room.height * 2.0 / 3.0)
    if area.width > width and area.height > height {
      (look.width, look.height) = (side_near(width), side_near(height))
      area = centered(look, middle)
    }

    // No box is smaller than a pixel, so on one that small it goes to one side.
    if area.covers(room) { (area.x, area.y) = (room.center().x, room.center().y) }
  }

  add_new(edit scene, kind, look, area.corner(), parent?.id, frame)
}

fn add_new(
  edit scene: Scene,
  kind: Kind,
  look: Look,
  corner: Point,
  parent: Id?,
  frame: Frame,
) -> Id {
  var layer = Layer(kind, scene.unused_name(kind.label), 0.0, 0.0, look)
  layer.set(:x, frame, corner.x)
  layer.set(:y, frame, corner.y)
  if kind == :box {
    area = layer.area(scene.pose_at(parent, frame).holding(layer.pose_at(frame)))
    layer.look.color = color_for(scene, parent, area, frame)
  }

  scene.add(layer, Place { parent })
}

fn centered(look: Look, middle: Point) -> Area {
  (width, height) = (F64(look.width), F64(look.height))
  Area { x: (middle.x - width / 2.0).round(), y: (middle.y - height / 2.0).round(), width, height }
}

// The box that a child of this parent is in, which may be by way of groups and labels.
fn box_around(scene: Scene, parent: Id?) -> Layer? {
  scene.layer(try scene.lineage(parent).last_where(id => scene.layer(id)?.kind == :box))
}

// What that box covers, in the parent's own pixels.
fn room_in(scene: Scene, parent: Id?, frame: Frame) -> Area? {
  host = try box_around(scene, parent)
  pose = scene.pose_through(scene.lineage(parent)[host.depth + 1..], frame)
  if pose.is_collapsed() { return none }
  whole = host.area(Pose {})
  Area(pose.inward(whole.corner()), pose.inward(whole.far_corner()))
}

// No color is like all three, and a new label can be read on each.
const box_colors: List<Color> = [hex(0x9d92ff), hex(0xffc53d), hex(0x0a9b62)]

// A new box is unlike the one that it's in. As far as it can be, it's also unlike the others that
// it lies on, the foremost first.
fn color_for(scene: Scene, parent: Id?, area: Area, frame: Frame) -> Color {
  host = box_around(scene, parent)
  best = box_colors.min_by(color => {
    twin = scene.layers.find_last_where(layer => {
      layer.kind == :box
        and are_alike(layer.look.color, color)
        and layer.area(scene.pose_at(layer.id, frame)).overlaps(area)
    })

    (host is some(outer) and are_alike(outer.look.color, color), twin else -1)
  })

  best else panic("there are colors to choose from")
}

// Distance in Oklab is roughly what the eye sees, and from black to white is 1.
fn are_alike(one: Color, other: Color) -> Bool {
  (a, b) = (one.to_oklab(), other.to_oklab())
  (a.0 - b.0).hypot(a.1 - b.1).hypot(a.2 - b.2) < 0.17
}

table usual_look(kind: Kind) -> Look {
  :text => Look { width: 120, height: 24, font_size: 17 }
  else  => Look { width: 120, height: 80, radius: 12 }
}

// A see-through box, such as a backdrop, would fade what's drawn on it, so that goes on the stage.
fn holder_of(scene: Scene, area: Area, frame: Frame) -> Id? {
  under = try scene.layers.last_where(layer => {
    pose = scene.pose_at(layer.id, frame)
    layer.kind == :box and pose.is_visible() and layer.area(pose).covers(area)
  })

  if scene.pose_at(under.id, frame).opacity > 0.99 { under.id } else { none }
}

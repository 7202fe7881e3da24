import colors
import ./origin { Origin, named_point }
import ./regroup
import ./scene { box, outline }
import ./track { Track, pinned, track_of }

// The card covers 200 by 80 pixels from (50, 30), and is invisible on frame 0.
fn doubled() -> Scene {
  var scene = Scene()
  opacity = track_of([(0, 0.0), (10, 100.0)])
  scene.add(Layer { ..box("card", x: 100.0, y: 50.0), scale: Track(200.0), opacity })
  scene
}

const patch = Area { x: 70.0, y: 40.0, width: 60.0, height: 20.0 }

test "a box is drawn where it was asked for, inside whatever solid box is there" {
  (frame, expected) = each((10, "card .Box 1"), (5, "card Box 1"))
  var scene = doubled()
  id = draw(edit scene, :box, patch, frame)
  expect outline(scene) == expected and scene.area_at(id, frame) == patch
  expect layer_at(scene, patch.center(), frame) == id
}

expect layer_at(doubled(), patch.center(), 0) is none

test "a layer and its corner follow the pointer inside a scaled parent" {
  var scene = doubled()
  id = draw(edit scene, :box, patch, 10)
  slide(edit scene, id, Point { x: 10.0, y: -4.0 }, 10)
  expect scene.area_at(id, 10) == Area { ..patch, x: 80.0, y: 36.0 }
  scale_to(edit scene, id, Point { x: 170.0, y: 26.0 }, 10)
  expect scene.area_at(id, 10) == Area { x: 50.0, y: 26.0, width: 120.0, height: 40.0 }
  resize(edit scene, id, Point { x: 30.0, y: 6.0 }, 10)
  expect scene.area_at(id, 10)?.far_corner() == Point { x: 200.0, y: 72.0 }
}

test "a slide across adds no keyframe to Y" {
  var scene = Scene()
  id = scene.add(Layer { ..box("card"), x: track_of([(0, 0.0)]), y: track_of([(0, 0.0)]) })
  slide(edit scene, id, Point { x: 30.0, y: 0.0 }, 8)
  expect pinned(scene.layers[0].x) == [(0, 0.0), (8, 30.0)] and scene.layers[0].y.frames() == [0]
}

test "a layer that a tiny parent has taken past the fields' limits doesn't jump when it's dragged" {
  var scene = Scene()
  speck = scene.add(Layer { ..box("speck"), scale: Track(2.0) })
  chip = scene.add(box("chip", x: 400.0))
  regroup.reparent(edit scene, chip, Place { parent: speck }, 0)
  slide(edit scene, chip, Point { x: -5.0, y: 0.0 }, 0)
  expect scene.area_at(chip, 0)?.x.round() == 395.0
}

type Wide = Int where 1 <= it <= 200
type Zoom = Int where 10 <= it <= 400

// A layer whose id is 2, inside another that's scaled about another origin.
data Nested { width: Wide, height: Wide, zooms: [Zoom; 2], origins: [Origin; 2] }

fn Nested.scene(self) -> Scene {
  var scene = Scene(), parent: Id? = none
  for i in 0..2 {
    look = Look { width: @width, height: @height, origin: @origins[i] }
    layer = Layer { ..box("card", x: 30.0, y: -7.0), look, scale: Track(F64(@zooms[i])) }
    parent = scene.add(layer, Place { parent })
  }

  scene
}

test "the Resize handle follows the pointer to the nearest size, from any origin" (
  nested: Nested,
  by: (u8, u8),
) {
  var scene = nested.scene()
  start = (try scene.area_at(2, 0)).far_corner()
  pull = Point { x: F64(by.0) / 8.0, y: F64(by.1) / 8.0 }
  resize(edit scene, 2, pull, 0)
  end = (try scene.area_at(2, 0)).far_corner()
  half_pixel = max(scene.pose_at(1, 0).scale, scene.pose_at(2, 0).scale) / 2.0 + 1e-6
  expect end.x.is_near(start.x + pull.x, half_pixel) and end.y.is_near(start.y + pull.y, half_pixel)
}

test "dragging the Scale handle to where it would be at some scale gives that scale" (
  nested: Nested,
  wanted: Zoom,
) {
  var scene = nested.scene()
  goal = Nested { ..nested, zooms: [nested.zooms[0], wanted] }.scene()
  (layer, pose) = (try goal.layer(2), goal.pose_at(2, 0))
  expect scale_handle(layer, pose).distance_to(pose.outward(named_point(layer))) > 0.0
  scale_to(edit scene, 2, scale_handle(layer, pose), 0)
  expect scene == goal
}

// `color` is none for that of a new box.
data Host { width: Wide, height: Wide, color: (u8, u8, u8)? }

// The host's id is 1.
fn Host.scene(self) -> Scene {
  var look = Look { width: @width, height: @height, color: box_colors[0] }
  if @color is some((red, green, blue)) { look.color = colors.rgb(red, green, blue) }
  var scene = Scene()
  scene.add(Layer { ..box("host", x: 30.0), look })
  scene
}

fn stands_out(scene: Scene, id: Id, host: Id) -> Bool {
  a = scene.layer(id)?.look.color else return false
  b = scene.layer(host)?.look.color else return false
  channels = [(a.red(), b.red()), (a.green(), b.green()), (a.blue(), b.blue())]
  channels.any(((own, other)) => (Int(own) - other).abs() >= 40)
}

fn leaves_showing(scene: Scene, id: Id, host: Id) -> Bool {
  (some(front), some(back)) = (scene.area_at(id, 0), scene.area_at(host, 0)) else return false
  not (front.has(back.corner()) and front.has(back.far_corner()))
}

test "a box that's drawn on any box stands out from it" (host: Host) {
  var scene = host.scene()
  id = draw(edit scene, :box, try scene.area_at(1, 0), 0)
  expect scene.parent(id) == 1 and stands_out(scene, id, 1)
}

test "a box that's added in any box, even by way of a group, stands out and leaves it showing" (
  host: Host,
  between: (Wide, Zoom, i8)?,
) {
  var scene = host.scene()
  var outer: Id = 1, parent: Id = 1
  if between is some((side, zoom, x)) {
    group = Layer(:group, "group", F64(x), 0.0, Look { width: side, height: side })
    parent = scene.add(Layer { ..group, scale: Track(F64(zoom)) }, Place { parent })
  }

  for _ in 0..14 {
    id = add_centered(edit scene, :box, copy scene.layer(parent), 0)
    expect stands_out(scene, id, outer) and leaves_showing(scene, id, outer)
    (outer, parent) = (id, id)
  }
}

test "a box also stands out from one that it lies on but isn't in" {
  var scene = Host { width: 100, height: 100, color: none }.scene()
  id = draw(edit scene, :box, Area { x: 80.0, y: 20.0, width: 60.0, height: 20.0 }, 0)
  expect scene.parent(id) is none and stands_out(scene, id, 1)
}

test "there's a color to stand out from any other" {
  for rgb in 0..32 * 32 * 32 {
    color = colors.rgb(u8(rgb / 1024 * 8), u8(rgb / 32 % 32 * 8), u8(rgb % 32 * 8))
    expect box_colors.any(it => not are_alike(it, color))
  }
}

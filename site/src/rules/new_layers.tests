import ./scene { box, outline }
import ./staging { Wide, Zoom, doubled, layer_at, patch }
import ./track { Track }

test "a box is drawn where it was asked for, inside whatever solid box is there" {
  (frame, expected) = each((10, "card .Box 1"), (5, "card Box 1"))
  var scene = doubled()
  id = draw(edit scene, :box, patch, frame)
  expect outline(scene) == expected and scene.area_at(id, frame) == patch
  expect layer_at(scene, patch.center(), frame) == id
}

// `color` is none for that of a new box.
data Host { width: Wide, height: Wide, color: (u8, u8, u8)? }

// The host's id is 1.
fn Host.scene(self) -> Scene {
  var look = Look { width: @width, height: @height, color: box_colors[0] }
  if @color is some((red, green, blue)) { look.color = colors.rgb(red, green, blue) }
  var scene = Scene()
  scene.add(Layer { ..box("host", x: 30.0), look })
  scene
}

fn stands_out(scene: Scene, id: Id, host: Id) -> Bool {
  a = scene.layer(id)?.look.color else return false
  b = scene.layer(host)?.look.color else return false
  channels = [(a.red(), b.red()), (a.green(), b.green()), (a.blue(), b.blue())]
  channels.any(((own, other)) => (Int(own) - other).abs() >= 40)
}

fn leaves_showing(scene: Scene, id: Id, host: Id) -> Bool {
  (some(front), some(back)) = (scene.area_at(id, 0), scene.area_at(host, 0)) else return false
  not (front.has(back.corner()) and front.has(back.far_corner()))
}

test "a box that's drawn on any box stands out from it" (host: Host) {
  var scene = host.scene()
  id = draw(edit scene, :box, try scene.area_at(1, 0), 0)
  expect scene.parent(id) == 1 and stands_out(scene, id, 1)
}

test "a box that's added in any box, even by way of a group, stands out and leaves it showing" (
  host: Host,
  between: (Wide, Zoom, i8)?,
) {
  var scene = host.scene()
  var outer: Id = 1, parent: Id = 1
  if between is some((side, zoom, x)) {
    group = Layer(:group, "group", F64(x), 0.0, Look { width: side, height: side })
    parent = scene.add(Layer { ..group, scale: Track(F64(zoom)) }, Place { parent })
  }

  for _ in 0..14 {
    id = add_centered(edit scene, :box, copy scene.layer(parent), 0)
    expect stands_out(scene, id, outer) and leaves_showing(scene, id, outer)
    (outer, parent) = (id, id)
  }
}

test "a box also stands out from one that it lies on but isn't in" {
  var scene = Host { width: 100, height: 100, color: none }.scene()
  id = draw(edit scene, :box, Area { x: 80.0, y: 20.0, width: 60.0, height: 20.0 }, 0)
  expect scene.parent(id) is none and stands_out(scene, id, 1)
}

test "there's a color to stand out from any other" {
  for rgb in 0..32 * 32 * 32 {
    color = colors.rgb(u8(rgb / 1024 * 8), u8(rgb / 32 % 32 * 8), u8(rgb % 32 * 8))
    expect box_colors.any(it => not are_alike(it, color))
  }
}

import ./layer { Look }
import ./track { Track }

pub fn box(name: Str, x: move.Amount = 0.0, y: move.Amount = 0.0) -> Layer {
  Layer(:box, name, x, y, Look { width: 100, height: 40 })
}

pub fn named(scene: Scene, name: Str) -> Layer {
  scene.layers.first_where(layer => layer.name == name) else panic("no layer is called {name}")
}

// Each name has a dot before it for each layer that it's inside.
pub fn outline(scene: Scene) -> Text {
  scene.layers.map(layer => ".".repeat(layer.depth) + layer.name).join(" ")
}

// The ids of a, b, c and d are 1 to 4.
fn nested() -> Scene {
  var scene = Scene()
  a = scene.add(Layer { ..box("a", x: 100.0, y: 50.0), scale: Track(200.0), opacity: Track(50.0) })
  b = scene.add(Layer { ..box("b", x: 10.0, y: 5.0), opacity: Track(50.0) }, Place { parent: a })
  scene.add(box("c"), Place { parent: b })
  scene.add(box("d"))
  scene
}

test "layers nest" {
  scene = nested()
  expect outline(scene) == "a .b ..c d"
  expect scene.lineage(3) == [1, 2, 3] and scene.parent(4) is none
  expect scene.children(none).map(layer => layer.name) == ["a", "d"]
  expect scene.place(1) == Place { before: 4 }
}

test "a child takes on its parent's scale, about the parent's center, and its opacity" {
  expect nested().pose_at(2, 0) == Pose { x: 70.0, y: 40.0, scale: 2.0, opacity: 0.25 }
}

test "a layer is moved, copied and removed with all that's in it" {
  var scene = nested()
  scene.relocate(2, Place { before: 4 })
  expect outline(scene) == "a b .c d"
  expect scene.duplicate(scene.duplicate(2)) == 7
  expect outline(scene) == "a b .c b 1 .c b 2 .c d"
  scene.remove(2)
  expect outline(scene) == "a b 1 .c b 2 .c d"
}

test "a layer can't go inside itself, or into one that has gone" {
  var scene = nested()
  expect scene.relocate(1, Place { parent: each<Id>(1, 3, 99) }) fails Refusal { .. }
  expect scene == nested()
}

test "a full scene refuses another layer" {
  var scene = Scene { layers: List.filled_by(most_layers, i => Layer { ..box("a"), id: i + 1 }) }
  expect scene.add(box("b")) fails Refusal { reason: "A scene has room for 300 layers." }
}

// Boxes that are each inside the last, even past the limit. A box's id is its level.
pub fn chain(levels: Size) -> Scene {
  Scene {
    layers: List.filled_by(levels, i => Layer { ..box("Level {i + 1}"), id: i + 1, depth: i }),
  }
}

test "a layer can be added or copied at level 100, and no deeper" {
  var scene = chain(100)
  expect scene.add(box("a"), Place { parent: 100 }) fails too_deep
  _ = scene.duplicate(scene.add(box("a"), Place { parent: 99 }))
  expect not scene.is_too_deep() and chain(101).is_too_deep()
}

test "a layer can't be moved to where what's inside it would be too deep" {
  var scene = chain(100)
  outer = scene.add(box("outer"))
  scene.add(box("inner"), Place { parent: outer })
  expect scene.relocate(outer, Place { parent: 99 }) fails too_deep
  expect scene.relocate(outer, Place { parent: 98 }) succeeds
}

test "a scene lasts until its last keyframe" {
  var scene = nested()
  expect scene.length() == 60
  scene.change_layer(3, layer => layer.y.add_key(75))
  expect scene.length() == 75
}

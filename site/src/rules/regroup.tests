import ./curve { Curve, Preset }
import ./scene { box, outline }
import ./track { Track, track_of }

test "a layer's numbers are converted to its new parent's pixels" {
  var scene = Scene()
  card = scene.add(Layer { ..box("card", x: 100.0, y: 50.0), scale: Track(200.0) })
  chip = scene.add(box("chip", x: 300.0, y: 110.0))
  reparent(edit scene, chip, Place { parent: card }, 0)

  expect outline(scene) == "card .chip"
  expect scene.area_at(chip, 0) == Area { x: 300.0, y: 110.0, width: 100.0, height: 40.0 }
  moved = try scene.layer(chip)
  expect (moved.x.still, moved.y.still, moved.scale.still) == (100.0, 30.0, 50.0)
}

type Offset = Int where -800 <= it <= 800
type Percent = Int where 50 <= it <= 200
type Pick = Int where 0 <= it <= 4
type Early = Int where 0 <= it <= 40
data Sketch { inside: Pick, x: Offset, y: Offset, scale: Percent, preset: Preset, cut: Early }

// Five layers, nested as the sketches say. Those that move have a split in the middle.
fn scene_of(sketches: [Sketch; 5], moves: fn(Id) -> Bool) -> Scene {
  var scene = Scene()
  for i, sketch in sketches {
    var layer = box("layer", x: F64(sketch.x), y: F64(sketch.y))
    layer.scale = Track(F64(sketch.scale))
    if moves(i + 1) {
      layer.x = track_of([(0, F64(sketch.x)), (30, F64(sketch.y))], curve: sketch.preset.curve)
      layer.scale = track_of([(5, F64(sketch.scale)), (35, 100.0)], curve: sketch.preset.curve)
      layer.x.add_key(sketch.cut)
    }

    scene.add(layer, Place { parent: if sketch.inside < i { sketch.inside + 1 } else { none } })
  }

  scene
}

test "among moving layers, any new parent is taken and nothing moves at the playhead" (
  sketches: [Sketch; 5],
  moved: Pick,
  into: Pick?,
  playhead: Early,
) {
  before = scene_of(sketches, _ => true)
  parent: Id? = into.map(pick => pick + 1)
  var after = copy before
  if before.lineage(parent).has(moved + 1) {
    expect reparent(edit after, moved + 1, Place { parent }, playhead) fails Refusal { .. }
    return
  }

  reparent(edit after, moved + 1, Place { parent }, playhead)
  expect after.parent(moved + 1) == parent
  expect every id in 1..=5 { is_in_place(before, after, id, playhead) }
}

test "between still parents, a layer looks the same on every frame" (
  sketches: [Sketch; 5],
  moved: Pick,
  into: Pick,
) {
  before = scene_of(sketches, id => id == moved + 1)
  if before.lineage(into + 1).has(moved + 1) { return }
  var after = copy before
  reparent(edit after, moved + 1, Place { parent: into + 1 }, 12)
  expect looks_the_same(before, after, moved + 1)
}

test "grouping and ungrouping change no frame" (
  sketches: [Sketch; 5],
  pick: Pick,
  playhead: Early,
) {
  before = scene_of(sketches, _ => true)
  var after = copy before
  wrapper = group(edit after, pick + 1, playhead)
  expect after.parent(pick + 1) == wrapper and looks_the_same(before, after, pick + 1)
  ungroup(edit after, wrapper, playhead)
  expect after.place(pick + 1) == before.place(pick + 1) and looks_the_same(before, after, pick + 1)
}

test "a split that no CSS curve can express survives a new parent" {
  var scene = Scene()
  card = scene.add(Layer { ..box("card", x: 0.1), scale: Track(70.0) })
  var slide = track_of([(0, 0.0), (40, 500.0)], curve: Curve(1.0, 2.5, 0.0, -1.5))
  slide.add_key(23)
  chip = scene.add(Layer { ..box("chip"), x: slide })
  before = copy scene
  reparent(edit scene, chip, Place { parent: card }, 0)
  expect looks_the_same(before, scene, chip)
}

test "a parent with no size is refused, but layers can be regrouped inside it" {
  var scene = Scene()
  card = scene.add(Layer { ..box("card"), scale: track_of([(0, 0.0), (10, 100.0)]) })
  chip = scene.add(box("chip"))
  expect reparent(edit scene, chip, Place { parent: card }, 0) fails collapsed
  reparent(edit scene, chip, Place { parent: card }, 10)
  expect reparent(edit scene, chip, Place {}, 0) fails collapsed
  _ = group(edit scene, chip, 0)
  expect outline(scene) == "card .Group 1 ..chip"
}

test "opacity is matched where that's possible" {
  (own, expected) = each((40.0, 80.0), (60.0, 60.0))
  var scene = Scene()
  card = scene.add(Layer { ..box("card"), opacity: Track(50.0) })
  chip = scene.add(Layer { ..box("chip"), opacity: Track(own) })
  reparent(edit scene, chip, Place { parent: card }, 0)
  expect scene.layer(chip)?.opacity.still == expected
}

test "leaving a parent that hasn't faded in yet doesn't erase a layer" {
  var scene = Scene()
  card = scene.add(Layer { ..box("card"), opacity: track_of([(0, 0.0), (10, 100.0)]) })
  chip = scene.add(box("chip"), Place { parent: card })
  expect ungroup(edit scene, card, 0) fails Refusal { .. }
  reparent(edit scene, chip, Place {}, 0)
  expect scene.layer(chip)?.opacity.still == 100.0
}

test "ungrouping can't reveal what an invisible group hides" {
  var scene = Scene()
  hidden = scene.add(Layer { ..box("hidden"), kind: :group, opacity: Track(0.0) })
  scene.add(box("chip"), Place { parent: hidden })
  expect ungroup(edit scene, hidden, 0) fails Refusal {
    reason: "Ungrouping would change how chip looks.",
  }
}

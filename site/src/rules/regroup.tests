import ./curve { Curve, Preset }
import ./layer { Kind, Property }
import ./scene { box, outline }
import ./sketches { Early, Pick, Sketch, scene_of, sketch_frames }
import ./track { Track, track_of }

test "a layer's numbers are converted to its new parent's pixels" {
  var scene = Scene()
  card = scene.add(Layer { ..box("card", x: 100.0, y: 50.0), scale: Track(200.0) })
  chip = scene.add(box("chip", x: 300.0, y: 110.0))
  reparent(edit scene, chip, Place { parent: card }, 0)

  expect outline(scene) == "card .chip"
  expect scene.area_at(chip, 0) == Area { x: 300.0, y: 110.0, width: 100.0, height: 40.0 }
  moved = try scene.layer(chip)
  expect (moved.x.still, moved.y.still, moved.scale.still) == (100.0, 30.0, 50.0)
}

// What the layers around `parent`, but not around `other`, do to a scale or an opacity.
fn factor(scene: Scene, parent: Id?, other: Id?, property: Property, frame: Frame) -> F64 {
  id = parent else return 1.0
  if scene.lineage(other).has(id) { return 1.0 }
  layer = scene.layer(id) else panic("a parent is in its scene")
  layer.shown_at(property, frame) / 100.0 * factor(scene, scene.parent(id), other, property, frame)
}

test "among moving layers, any new parent is taken and nothing moves at the playhead" (
  sketches: [Sketch; 5],
  moved: Pick,
  into: Pick?,
  playhead: Early,
) {
  before = scene_of(sketches, (_, _) => true)
  parent: Id? = into.map(pick => pick)
  var after = copy before
  if before.lineage(parent).has(moved) {
    expect reparent(edit after, moved, Place { parent }, playhead) fails Refusal { .. }
    return
  }

  // A curve that winds up far enough takes a scale down to nothing.
  leaving = factor(before, before.parent(moved), parent, :scale, playhead)
  joining = factor(before, parent, before.parent(moved), :scale, playhead)
  var refusal: Refusal? = none
  reparent(edit after, moved, Place { parent }, playhead) catch given { refusal = given }
  expect refusal == if min(leaving, joining) < 0.01 { collapsed } else { none }
  if refusal is not none { return }

  expect after.parent(moved) == parent
  expect every id in 1..=5 { is_in_place(before, after, id, playhead) }
}

test "between still parents, every layer is in the same place on every frame" (
  sketches: [Sketch; 5],
  moved: Pick,
  into: Pick,
) {
  before = scene_of(sketches, (id, _) => id == moved)
  if before.lineage(into).has(moved) { return }
  var after = copy before
  reparent(edit after, moved, Place { parent: into }, 12)
  expect every id in 1..=5 {
    every frame in 0..=sketch_frames { is_in_place(before, after, id, frame) }
  }
}

test "between still and opaque parents, a layer looks the same on every frame" (
  sketches: [Sketch; 5],
  moved: Pick,
  into: Pick,
) {
  var before = scene_of(sketches, (id, _) => id == moved)
  for id in 1..=5 {
    if id != moved {
      before.change_layer(id, layer => layer.opacity = Track(100.0))
    }
  }

  if before.lineage(into).has(moved) { return }
  var after = copy before
  reparent(edit after, moved, Place { parent: into }, 12)
  expect looks_the_same(before, after, moved)
}

test "a fade is matched to a new parent's opacity, or else left alone" (
  sketches: [Sketch; 5],
  moved: Pick,
  into: Pick?,
  playhead: Early,
) {
  before = scene_of(sketches, (_, property) => property == :opacity)
  parent: Id? = into.map(pick => pick)
  if before.lineage(parent).has(moved) { return }
  var after = copy before
  reparent(edit after, moved, Place { parent }, playhead)

  (was, now) = (try before.layer(moved), try after.layer(moved))
  leaving = factor(before, before.parent(moved), parent, :opacity, playhead)
  joining = factor(before, parent, before.parent(moved), :opacity, playhead)
  wanted = List.filled_by(sketch_frames + 1, at => was.shown_at(:opacity, at) * leaving / joining)
  if min(leaving, joining) < 0.01 {
    expect now.opacity == was.opacity
  } else if was.opacity.frames().any(frame => wanted[frame] > 100.001) {
    expect now.opacity == was.opacity
  } else {
    for frame in 0..=sketch_frames {
      expect now.shown_at(:opacity, frame).is_near(min(wanted[frame], 100.0), 0.001)
    }

    if wanted[playhead] > 100.0 { return }
    for id in 1..=5 {
      expect after.pose_at(id, playhead).opacity.is_near(before.pose_at(id, playhead).opacity, 1e-5)
    }
  }
}

test "grouping and ungrouping change no frame" (
  sketches: [Sketch; 5],
  pick: Pick,
  playhead: Early,
) {
  before = scene_of(sketches, (_, _) => true)
  var after = copy before
  wrapper = group(edit after, pick, playhead)
  expect after.parent(pick) == wrapper and after.place(wrapper) == before.place(pick)
  expect every id in 1..=5 { looks_the_same(before, after, id) }
  ungroup(edit after, wrapper, playhead)
  expect after.place(pick) == before.place(pick) and outline(after) == outline(before)
  expect every id in 1..=5 { looks_the_same(before, after, id) }
}

test "a layer ends up at its new group's corner, wherever the playhead is" (
  sketches: [Sketch; 5],
  pick: Pick,
  playhead: Early,
) {
  var scene = scene_of(sketches, (_, _) => true)
  wrapper = group(edit scene, pick, playhead)
  for axis in [Property.x, :y] {
    corner = (try scene.layer(wrapper)).track(axis).still
    expect corner == corner.round()
    expect (try scene.layer(pick)).shown_at(axis, sketch_frames).abs() <= 0.5
  }
}

test "ungrouping a scaled, see-through group changes no frame, or the order of painting" (
  sketches: [Sketch; 5],
  pick: Pick,
  playhead: Early,
) {
  before = scene_of(sketches, (id, _) => id != pick)
  var after = copy before
  ungroup(edit after, pick, playhead) catch refusal {
    expect is_fair(refusal, before, pick) and after == before
    return
  }

  others = before.layers.map(layer => layer.id).filter(id => id != pick)
  expect after.layers.map(layer => layer.id) == others
  expect others.all(id => looks_the_same(before, after, id))
}

type Zoom = Int where 2 <= it <= 10000

test "a layer with split moves and contents can go in and out of tiny or huge parents" (
  sketches: [Sketch; 5],
  trips: [(Zoom, Early); 4],
) {
  before = scene_of(sketches, (_, _) => true)
  var after = copy before
  for (zoom, playhead) in trips {
    parent = after.add(Layer { ..box("parent", x: 700.1, y: -300.7), scale: Track(F64(zoom)) })
    reparent(edit after, 1, Place { parent }, playhead)
    reparent(edit after, 1, Place {}, playhead)
  }

  expect every id in 1..=5 { looks_the_same(before, after, id) }
}

test "a split that no CSS curve can express survives a new parent" {
  var scene = Scene()
  card = scene.add(Layer { ..box("card", x: 0.1), scale: Track(70.0) })
  var slide = track_of([(0, 0.0), (40, 500.0)], curve: Curve(1.0, 2.5, 0.0, -1.5))
  slide.add_key(23)
  chip = scene.add(Layer { ..box("chip"), x: slide })
  before = copy scene
  reparent(edit scene, chip, Place { parent: card }, 0)
  expect looks_the_same(before, scene, chip)
}

test "a parent with no size is refused, but layers can be regrouped inside it" {
  var scene = Scene()
  card = scene.add(Layer { ..box("card"), scale: track_of([(0, 0.0), (10, 100.0)]) })
  chip = scene.add(box("chip"))
  expect reparent(edit scene, chip, Place { parent: card }, 0) fails collapsed
  reparent(edit scene, chip, Place { parent: card }, 10)
  expect reparent(edit scene, chip, Place {}, 0) fails collapsed
  _ = group(edit scene, chip, 0)
  expect outline(scene) == "card .Group 1 ..chip"
}

test "it's the parents' scales together that have to reach 1%" {
  var scene = Scene()
  outer = scene.add(Layer { ..box("outer"), scale: Track(5.0) })
  inner = scene.add(Layer { ..box("inner"), scale: Track(19.0) }, Place { parent: outer })
  chip = scene.add(box("chip"))
  expect reparent(edit scene, chip, Place { parent: inner }, 0) fails collapsed
  scene.change_layer(inner, layer => layer.scale = Track(21.0))
  expect reparent(edit scene, chip, Place { parent: inner }, 0) succeeds
}

test "a change is refused if a value would be too large to keep" {
  var scene = Scene()
  speck = scene.add(Layer { ..box("speck", x: -10000.0), scale: Track(1.5) })
  chip = scene.add(box("chip", x: 10000.0))
  expect reparent(edit scene, chip, Place { parent: speck }, 0) fails too_far
}

test "opacity is matched where that's possible" {
  (own, expected) = each((40.0, 80.0), (60.0, 60.0))
  var scene = Scene()
  card = scene.add(Layer { ..box("card"), opacity: Track(50.0) })
  chip = scene.add(Layer { ..box("chip"), opacity: Track(own) })
  reparent(edit scene, chip, Place { parent: card }, 0)
  expect scene.layer(chip)?.opacity.still == expected
}

test "a fade's unseen overshoot doesn't show once it leaves a see-through group" {
  var fade = track_of([(0, 0.0), (30, 100.0)], curve: Preset.overshoot.curve)
  fade.add_key(each(0, 17))
  var scene = Scene()
  veil = scene.add(Layer { ..box("veil"), kind: :group, opacity: Track(50.0) })
  chip = scene.add(Layer { ..box("chip"), opacity: fade }, Place { parent: veil })
  before = copy scene
  each(reparent(edit scene, chip, Place {}, 17), ungroup(edit scene, veil, 17))
  expect scene.pose_at(chip, 17).opacity == 0.5 and looks_the_same(before, scene, chip)
}

test "leaving a parent that hasn't faded in yet doesn't erase a layer" {
  var scene = Scene()
  card = scene.add(Layer { ..box("card"), opacity: track_of([(0, 0.0), (10, 100.0)]) })
  chip = scene.add(box("chip"), Place { parent: card })
  expect ungroup(edit scene, card, 0) fails Refusal { .. }
  reparent(edit scene, chip, Place {}, 0)
  expect scene.layer(chip)?.opacity.still == 100.0
}

test "ungrouping can't reveal what an invisible group hides" {
  var scene = Scene()
  hidden = scene.add(Layer { ..box("hidden"), kind: :group, opacity: Track(0.0) })
  scene.add(box("chip"), Place { parent: hidden })
  expect ungroup(edit scene, hidden, 0) fails Refusal {
    reason: "Ungrouping would change how chip looks.",
  }
}

// A group, whose id is 1, with A at its corner and B 50 px lower.
pub fn pair(opacity: Amount, x_of_b: Track) -> Scene {
  var scene = Scene()
  parent = scene.add(Layer { ..box("Pair"), kind: :group, opacity: Track(opacity) })
  look = Look { width: 200, height: 150 }
  scene.add(Layer { ..box("A"), look }, Place { parent })
  scene.add(Layer { ..box("B", y: 50.0), look, x: x_of_b }, Place { parent })
  scene
}

test "a see-through group isn't ungrouped if its children overlap, even on another frame" {
  x = each(Track(100.0), track_of([(0, 300.0), (30, 100.0)]))
  var scene = pair(50.0, x)
  expect ungroup(edit scene, 1, 0) fails Refusal {
    reason: "Pair is see-through, and A and B overlap. Ungrouped, one would show through the other.",
  }

  expect scene == pair(50.0, x)
}

test "children that only touch can be ungrouped, and take on the group's opacity" {
  var scene = pair(50.0, Track(200.0))
  ungroup(edit scene, 1, 0)
  expect scene.layers.map(layer => layer.opacity) == [Track(50.0), Track(50.0)]
}

test "children that only meet during an overshoot still overlap" {
  var scene = pair(50.0, track_of([(0, 300.0), (30, 200.0)], curve: Preset.overshoot.curve))
  expect ungroup(edit scene, 1, 0) fails Refusal { .. }
}

test "an opaque group can be ungrouped wherever its children are" {
  var scene = pair(100.0, each(Track(100.0), Track(200.0), track_of([(0, 300.0), (30, 100.0)])))
  expect ungroup(edit scene, 1, 0) succeeds
}

// The boxes and labels in a layer, itself included, as they lie on the stage.
fn covered_by(scene: Scene, id: Id, frame: Frame) -> List<Area> {
  scene.layers
    .filter(layer => layer.kind != :group and scene.lineage(layer.id).has(id))
    .filter_map(layer => scene.area_at(layer.id, frame))
}

// Two areas share some ground if their centers are closer than their sizes allow.
fn ever_meet(scene: Scene, one: Id, other: Id) -> Bool {
  any frame in 0..=sketch_frames {
    covered_by(scene, one, frame).any(a => covered_by(scene, other, frame).any(b => {
      (a.center().x - b.center().x).abs() < (a.width + b.width) / 2.0 - 1e-6
        and (a.center().y - b.center().y).abs() < (a.height + b.height) / 2.0 - 1e-6
    }))
  }
}

// Names each two of a group's children that would show through each other without it.
fn clashes(scene: Scene, id: Id) -> List<Text> {
  if scene.layer(id)?.opacity.still == 100.0 { return [] }
  children = scene.children(id)
  children.flat_map(a => {
    children
      .filter(b => a.id != b.id and ever_meet(scene, a.id, b.id))
      .map(b => "{a.name} and {b.name}")
  })
}

test "ungrouping is refused just when two children would show through each other, and names them" (
  sketches: [Sketch; 5],
  kinds: [Kind; 5],
  moves: [Bool; 5],
  playhead: Early,
) {
  var nested = copy sketches
  for i in 1..5 { nested[i].inside = (nested[i].inside - 1) % i + 1 }
  var before = scene_of(nested, (id, _) => id != 1 and moves[id - 1])
  for id in 1..=5 {
    before.change_layer(id, layer => layer.kind = if id == 1 { :group } else { kinds[id - 1] })
  }

  var after = copy before
  ungroup(edit after, 1, playhead) catch refusal {
    expect is_fair(refusal, before, 1) and after == before
    return
  }

  expect clashes(before, 1) == []
}

fn is_fair(refusal: Refusal, scene: Scene, id: Id) -> Bool {
  pairs = clashes(scene, id)
  if pairs.is_empty() {
    return scene.layer(id) is some(layer) and layer.opacity.still < 1.0
  }

  pairs.any(names => refusal.reason.contains(names))
}

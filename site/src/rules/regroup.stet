// Changing what a layer is in, without moving it.
import ./layer { Id, Layer, Look, Property }
import ./move { Amount, Conversion, Frame, last_frame }
import ./overlap { overlapping_children }
import ./pose { Area, Point, Pose, least_share }
import ./scene { Place, Refusal, Scene, gone }
import ./track { Track }

part proofs/regroup

const too_far = Refusal { reason: "That would make the layer's numbers too large to keep." }

const collapsed = Refusal {
  reason: "A parent has no size on this frame. Move the playhead to where it does, and try again.",
}

// Gives a layer a new parent. All of its keyframes are converted to that parent's pixels as they
// are at the playhead, so if neither parent is animated, it looks the same on every frame.
pub fn reparent(edit scene: Scene, id: Id, place: Place, playhead: Frame) {
  claim if succeeds { scene.parent(id) == place.parent }
  claim if succeeds { is_in_place(old scene, scene, id, playhead) }
  claim if fails { identical(scene, old scene) }
  claim if not (old scene).can_nest(id, place.parent) { fails }
  claim if is_plain_change(old scene, id, place.parent, playhead) { succeeds }
  claim (old scene).is_too_deep() or not scene.is_too_deep()

  // The layer keeps its name and its look.
  claim if (old scene).layer(id) is some(was) { scene.layer(id) is some(now) and now.is_like(was) }

  // Its position and scale keep their keyframes, on the same frames.
  claim if (old scene).layer(id) is some(was) {
    scene.layer(id) is some(now) and keeps_timing(was, now)
  }

  // The layers inside it stay in place too.
  claim every inner: Id {
    if succeeds and (old scene).holds(id, inner) { is_in_place(old scene, scene, inner, playhead) }
  }

  // No layer comes or goes, and every other one keeps its parent, its look and its keyframes.
  claim scene.frames == (old scene).frames
  claim every other: Id { scene.has(other) == (old scene).has(other) }
  claim differ_only_in(old scene, scene, id)

  // A layer that isn't inside it has exactly the pose that it had, on every frame.
  claim every other: Id {
    every frame: Frame {
      if (old scene).has(other) and not (old scene).holds(id, other) {
        identical(scene.pose_at(other, frame), (old scene).pose_at(other, frame))
      }
    }
  } by {
    outsiders_stay(old scene, scene, id, other, frame)
  }

  layer = scene.layer(id) else fail gone
  var changed = scene
  changed.relocate(id, place)
  (from, to) = parents_apart(scene, scene.parent(id), place.parent, playhead)
  prove if is_plain_change(scene, id, place.parent, playhead)
      and carried(layer, from, to) returns _ {
    is_carried_in_place(layer, from, to, playhead)
  } by {
    carrying_keeps_place(layer, from, to, playhead)
  }

  if from.is_collapsed() or to.is_collapsed() { fail collapsed }
  converted = carried(layer, from, to) else fail too_far
  changed.change_layer(id, it => it = converted)

  prove changed.layer(id) is some(now) and identical(now, Layer { ..converted, depth: now.depth })
  proof pose_under_new_parent(scene, changed, id, converted, playhead)

  // Only rounding at an enormous scale should fail this.
  branch = scene.branch(id) else fail gone
  prove if is_plain_change(scene, id, place.parent, playhead) {
    layer.area(scene.nested_pose(id, playhead))
      .is_near(converted.area(changed.nested_pose(id, playhead)), 0.001)
  }

  prove if is_plain_change(scene, id, place.parent, playhead) {
    every it in branch { it.id == id }
  }

  if not branch.all(it => is_in_place(scene, changed, it.id, playhead)) { fail too_far }
  scene = changed
}

// The changes that are proved to be accepted. The layer holds no others and isn't partway through a
// move, no layer holds both of its parents, and every number is of a usual size.
spec fn is_plain_change(scene: Scene, id: Id, parent: Id?, playhead: Frame) -> Bool {
  scene.can_nest(id, parent)
    and (every inner: Id { inner == id or not scene.holds(id, inner) })
    and are_unrelated(scene, scene.parent(id), parent)
    and is_usual_pose(scene.nested_pose(scene.parent(id), playhead))
    and is_usual_pose(scene.nested_pose(parent, playhead))
    and scene.layer(id) is some(layer)
    and is_usual_layer(layer, playhead)
}

spec fn are_unrelated(scene: Scene, a: Id?, b: Id?) -> Bool {
  every layer in scene.layers { not (scene.holds(layer.id, a) and scene.holds(layer.id, b)) }
}

spec fn is_usual_pose(pose: Pose) -> Bool {
  pose.x.abs() <= 2000.0
    and pose.y.abs() <= 2000.0
    and 0.1 <= pose.scale <= 10.0
    and pose.opacity <= 1.0
}

spec fn is_usual_layer(layer: Layer, playhead: Frame) -> Bool {
  every property: Property {
    layer.track(property).is_within(2000.0) and layer.track(property).is_settled(playhead)
  }
}

spec fn keeps_timing(before: Layer, after: Layer) -> Bool {
  have_same_frames(before.x, after.x)
    and have_same_frames(before.y, after.y)
    and have_same_frames(before.scale, after.scale)
}

spec fn have_same_frames(a: Track, b: Track) -> Bool {
  a.keys.size == b.keys.size and every i, key in a.keys { b.keys[i].frame == key.frame }
}

spec fn differ_only_in(before: Scene, after: Scene, id: Id) -> Bool {
  every other: Id {
    if other != id and before.has(other) {
      after.shares(before, other) and after.parent(other) == before.parent(other)
    }
  }
}

// Whether a layer covers the same part of the stage in two scenes, to a thousandth of a pixel.
pub fn is_in_place(before: Scene, after: Scene, id: Id, frame: Frame) -> Bool {
  a = before.area_at(id, frame) else return false
  b = after.area_at(id, frame) else return false
  a.is_near(b, 0.001)
}

// Whether a layer has the same place and opacity in two scenes, on every frame.
pub fn looks_the_same(before: Scene, after: Scene, id: Id) -> Bool {
  every frame in 0..=before.length() {
    is_in_place(before, after, id, frame)
      and before.pose_at(id, frame).opacity.is_near(after.pose_at(id, frame).opacity, 0.001)
  }
}

// Wraps a layer in a new group of its own size, where it ends up, and returns that group's id.
pub fn group(edit scene: Scene, id: Id, playhead: Frame) -> Id {
  claim if fails { identical(scene, old scene) } else { scene.parent(id) == result }
  claim (old scene).is_too_deep() or not scene.is_too_deep()
  claim every other: Id {
    if (old scene).has(other) { scene.has(other) }
  }

  layer = scene.layer(id) else fail gone
  look = Look { width: layer.look.width, height: layer.look.height, origin: :center }
  (x, y) = (layer.x.value_at(last_frame).round(), layer.y.value_at(last_frame).round())

  var changed = scene
  wrapper = changed.add(Layer(:group, scene.unused_name("Group"), x, y, look), scene.place(id))
  reparent(edit changed, id, Place { parent: wrapper }, playhead)
  scene = changed
  wrapper
}

// Puts a group's children where the group was.
pub fn ungroup(edit scene: Scene, id: Id, playhead: Frame) {
  claim if fails { identical(scene, old scene) } else { not scene.has(id) }

  // Only the group goes.
  claim every other: Id { other == id or scene.has(other) == (old scene).has(other) }

  layer = scene.layer(id) else fail gone
  if layer.is_animated() {
    fail Refusal { reason: "{layer.name} has keyframes of its own, which ungrouping would lose." }
  }

  // A group fades as one. A new parent may have left an opaque one a rounding short of 100%.
  if layer.opacity.still < 100.0 - 1e-9 and overlapping_children(scene, id) is some((back, front)) {
    fail Refusal {
      reason: "{layer.name} is see-through, and {back.name} and {front.name} overlap. "
        + "Ungrouped, one would show through the other.",
    }
  }

  var changed = scene
  children = scene.children(id)
  for at, child in children {
    invariant every other: Id {
      if changed.parent(other) == id {
        any i in at..children.size { children[i].id == other }
      }
    }

    reparent(edit changed, child.id, Place { parent: scene.parent(id), before: id }, playhead)
    if not looks_the_same(scene, changed, child.id) {
      fail Refusal { reason: "Ungrouping would change how {child.name} looks." }
    }
  }

  prove every other: Id { other == id or not changed.holds(id, other) } by {
    prove if changed.position(id) is some(at) and at + 1 < changed.layers.size {
      changed.parent(changed.layers[at + 1].id) != id
    }
  }

  changed.remove(id)
  scene = changed
}

// The poses of two parents inside the innermost layer that holds them both. What's further out
// affects them alike, so it doesn't matter even if it's invisible at the playhead.
pub fn parents_apart(scene: Scene, from: Id?, to: Id?, playhead: Frame) -> (Pose, Pose) {
  claim if are_unrelated(scene, from, to) and (if to is some(id) { scene.has(id) }) {
    identical(result, (scene.nested_pose(from, playhead), scene.nested_pose(to, playhead)))
  }

  (leaving, joining) = (scene.lineage(from), scene.lineage(to))
  prove if are_unrelated(scene, from, to) and (if to is some(id) { scene.has(id) }) {
    identical(leaving.filter(id => not joining.has(id)), leaving)
      and identical(joining.filter(id => not leaving.has(id)), joining)
  } by {
    prove every i, id in joining { scene.has(id) } by {
      prove i == joining.size - 1 or scene.parent(joining[i + 1]) == id
    }

    prove every id in joining { not leaving.has(id) }
    filter_all(leaving, id => not joining.has(id))
    filter_all(joining, id => not leaving.has(id))
  }

  (
    scene.pose_through(leaving.filter(id => not joining.has(id)), playhead),
    scene.pose_through(joining.filter(id => not leaving.has(id)), playhead),
  )
}

fn carried(layer: Layer, from: Pose, to: Pose) -> Layer? {
  claim if result is some(moved) { moved.is_like(layer) and keeps_timing(layer, moved) }

  ratio = from.scale / to.scale
  offset = to.inward(Point { x: from.x, y: from.y })
  Layer {
    ..layer,
    x: try layer.x.converted(along_axis(offset.x, ratio, layer.pivot().x)),
    y: try layer.y.converted(along_axis(offset.y, ratio, layer.pivot().y)),
    scale: try layer.scale.converted(Conversion { times: ratio }),
    opacity: try matched_opacity(layer.opacity, from, to),
  }
}

// A position is a corner's, but it's the origin that stays put as a layer is scaled.
fn along_axis(offset: F64, ratio: F64, pivot: F64) -> Conversion {
  Conversion { times: ratio, plus: offset + (ratio - 1.0) * pivot }
}

// A ratio of opacities is rounded, and so is an opacity that an earlier parent converted. Each of
// these is just beside 100%, by too little to see, so that rounding alone never crosses it.
const most_matched_percent = 100.001  // Up to here, a matched opacity doesn't need more than 100%.
const fainter_ratio = 0.999999        // Only under this is a fade being made fainter.
const overshoot_percent = 100.0001    // Only over this does a fade overshoot.

// Opacity is left alone if matching it would take more than 100%, or would erase the layer for
// good.
fn matched_opacity(track: Track, from: Pose, to: Pose) -> Track? {
  if from.opacity < least_share or to.opacity < least_share { return track }
  ratio = from.opacity / to.opacity
  strongest = track.keys.map(key => key.value).max() else track.still
  if min(strongest, 100.0) * ratio > most_matched_percent { return track }

  // An overshoot past 100% can't be seen, but it would be once the fade was made fainter.
  would_show = ratio < fainter_ratio
    and any frame in 0..=last_frame { track.value_at(frame) > overshoot_percent }
  (if would_show { track.capped(100.0) } else { track }).converted(Conversion { times: ratio })
}

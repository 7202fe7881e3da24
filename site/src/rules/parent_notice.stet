import ./layer { Id }
import ./move { Frame }
import ./regroup { looks_the_same, parents_apart }
import ./scene { Scene }

// What a new parent has done to a layer, in words for the person who chose it.
pub fn parent_notice(before: Scene, after: Scene, id: Id, playhead: Frame) -> Text? {
  (was, now) = (try before.layer(id), try after.layer(id))
  if looks_the_same(before, after, id) {
    return "{now.name} has a new parent, and keeps its place and opacity on every frame."
  }

  var words = "{now.name} stays in place at the playhead"
  joined = after.lineage(id).filter(outer => not before.lineage(id).has(outer))
  if not is_still(after, joined) {
    words.add(", and now moves and fades with its new parent")
  } else if before.parent(id) is some(parent) {
    words.add(", and no longer follows {(try before.layer(parent)).name}")
  }

  // The parents are held as at the playhead, but the layer's own fade may only show elsewhere.
  (from, to) = parents_apart(before, before.parent(id), after.parent(id), playhead)
  gains = List.filled_by(before.length() + 1, frame => {
    now.shown_at(:opacity, frame) * to.opacity - was.shown_at(:opacity, frame) * from.opacity
  })

  gain = gains.first_where(it => it.abs() > 0.1) else return "{words}."
  place = if after.parent(id) is some(parent) {
    "in {(try after.layer(parent)).name}"
  } else {
    "on the stage"
  }

  "{words}. It now looks {if gain < 0.0 { "fainter" } else { "stronger" }} {place}."
}

fn is_still(scene: Scene, ids: [Id]) -> Bool {
  first = scene.pose_through(ids, 0)
  every frame in 1..=scene.length() { scene.pose_through(ids, frame) == first }
}

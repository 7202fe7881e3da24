// Where things were just before the playhead, and where they'll be just after it.
import ./layer { Id, Layer }
import ./move { Frame }
import ./pose { Point, Pose }
import ./scene { Scene }

const offsets = [-9, 9, -6, 6, -3, 3]

// `offset` is in frames from the playhead.
pub data Ghost { layer: Id, offset: Int, pose: Pose }

// A ghost is left out if it's invisible, or if it would only cover the layer itself.
pub fn ghosts(scene: Scene, playhead: Frame) -> List<Ghost> {
  var found = List<Ghost>()
  length = scene.length()
  for layer in scene.layers {
    if layer.kind == :group or not is_traced(scene, layer) { continue }
    now = scene.pose_at(layer.id, playhead)
    for offset in offsets {
      if not (0 <= playhead + offset <= length) { continue }
      pose = scene.pose_at(layer.id, playhead + offset)
      if pose.is_visible() and (are_apart(layer, pose, now) or not now.is_visible()) {
        found.push(Ghost { layer: layer.id, offset, pose })
      }
    }
  }

  found
}

// What only rides along in a box would be clutter. A group draws nothing, so its contents stand in.
fn is_traced(scene: Scene, layer: Layer) -> Bool {
  if layer.is_animated() { return true }
  parent = scene.layer(scene.parent(layer.id) else return false) else return false
  parent.kind == :group and is_traced(scene, parent)
}

fn are_apart(layer: Layer, a: Pose, b: Pose) -> Bool {
  not layer.area(a).is_near(layer.area(b), 1.0)
}

// The layer's center on each frame of its own moves, with its parent held as at the playhead.
pub fn trail(scene: Scene, id: Id, playhead: Frame) -> List<Point> {
  layer = scene.layer(id) else return []
  frames = layer.x.frames() + layer.y.frames()
  (some(first), some(last)) = (frames.min(), frames.max()) else return []
  parent = scene.pose_at(scene.parent(id), playhead)
  List.filled_by(
    last - first + 1,
    i => layer.area(parent.holding(layer.pose_at(first + i))).center(),
  )
}

// Where things were just before the playhead, and where they'll be just after it.
import ./layer { Id, Layer }
import ./move { Frame }
import ./pose { Point, Pose }
import ./scene { Scene }

const offsets = [-9, 9, -6, 6, -3, 3]

// `offset` is in frames from the playhead, and `pose` is inside the layer's parent.
pub data Ghost { key offset: Int, pose: Pose }

// Ghosts show only a layer's own motion, since those of all that rides along would be clutter. One
// is left out if it's invisible, or if it's just where the layer can be seen already.
pub fn ghosts(layer: Layer, playhead: Frame) -> List<Ghost> {
  if not layer.is_animated() { return [] }
  now = layer.pose_at(playhead)
  offsets.filter_map(offset => {
    pose = layer.pose_at(try Frame.of(playhead + offset))
    is_covered = now.is_visible() and layer.area(pose).is_near(layer.area(now), 1.0)
    if pose.is_visible() and not is_covered { Ghost { offset, pose } } else { none }
  })
}

// Ghosts fade with their distance from the playhead.
pub fn Ghost.strength(self) -> F64 {
  (1.0 - F64(@offset.abs()) / 14.0) * (0.4 + 0.6 * @pose.opacity)
}

// The layer's center on each frame of its own moves, with its parent held as at the playhead.
pub fn trail(scene: Scene, id: Id, playhead: Frame) -> List<Point> {
  layer = scene.layer(id) else return []
  frames = layer.x.frames() + layer.y.frames()
  (some(first), some(last)) = (frames.min(), frames.max()) else return []
  parent = scene.pose_at(scene.parent(id), playhead)
  List.filled_by(
    last - first + 1,
    i => layer.area(parent.holding(layer.pose_at(first + i))).center(),
  )
}

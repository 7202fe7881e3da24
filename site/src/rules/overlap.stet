// Finds layers that cover each other.
import ./layer { Id, Layer }
import ./move { Frame }
import ./pose { Area, Pose }
import ./scene { Scene }

// The rectangle of a box or a label. `child` is the position in the branch of the child that it
// counts for.
data Patch { child: Size, area: Area }

// Two of a layer's children that overlap on some frame. Each counts with all the boxes and labels
// that are inside it.
pub fn overlapping_children(scene: Scene, id: Id) -> (Layer, Layer)? {
  branch = try scene.branch(id)
  last_key = branch.flat_map(layer => layer.key_frames()).max() else 0
  for frame in 0..=last_key {
    patches = patches_in(branch, frame)
    for at, front in patches {
      for back in patches[..at] {
        if back.child != front.child and back.area.overlaps(front.area) {
          return (branch[back.child], branch[front.child])
        }
      }
    }
  }

  none
}

// What's inside a branch's first layer, in that layer's own pixels.
fn patches_in(branch: [Layer], frame: Frame) -> List<Patch> {
  // These are the poses of the layer at hand and of those around it, from the outermost.
  var poses: List<Pose> = [Pose {}]
  var patches = List<Patch>(), child: Size = 0
  for at in 1..branch.size {
    layer = branch[at]
    level = layer.depth - branch[0].depth
    if level == 1 { child = at }
    poses.truncate(level)
    poses.push(poses[level - 1].holding(layer.pose_at(frame)))
    if layer.kind != :group {
      patches.push(Patch { child, area: layer.area(poses[level]) })
    }
  }

  patches
}

import ./layer { Look }
import ./new_layers { draw }
import ./origin { Origin, named_point }
import ./pose { Area }
import ./regroup
import ./scene { Place, box }
import ./track { Track, pinned, track_of }

// The card covers 200 by 80 pixels from (50, 30), and is invisible on frame 0.
pub fn doubled() -> Scene {
  var scene = Scene()
  opacity = track_of([(0, 0.0), (10, 100.0)])
  scene.add(Layer { ..box("card", x: 100.0, y: 50.0), scale: Track(200.0), opacity })
  scene
}

pub const patch = Area { x: 70.0, y: 40.0, width: 60.0, height: 20.0 }

expect layer_at(doubled(), patch.center(), 0) is none

test "a layer and its corner follow the pointer inside a scaled parent" {
  var scene = doubled()
  id = draw(edit scene, :box, patch, 10)
  slide(edit scene, id, Point { x: 10.0, y: -4.0 }, 10)
  expect scene.area_at(id, 10) == Area { ..patch, x: 80.0, y: 36.0 }
  scale_to(edit scene, id, Point { x: 170.0, y: 26.0 }, 10)
  expect scene.area_at(id, 10) == Area { x: 50.0, y: 26.0, width: 120.0, height: 40.0 }
  resize(edit scene, id, Point { x: 30.0, y: 6.0 }, 10)
  expect scene.area_at(id, 10)?.far_corner() == Point { x: 200.0, y: 72.0 }
}

test "a slide across adds no keyframe to Y" {
  var scene = Scene()
  id = scene.add(Layer { ..box("card"), x: track_of([(0, 0.0)]), y: track_of([(0, 0.0)]) })
  slide(edit scene, id, Point { x: 30.0, y: 0.0 }, 8)
  expect pinned(scene.layers[0].x) == [(0, 0.0), (8, 30.0)] and scene.layers[0].y.frames() == [0]
}

test "a layer that a tiny parent has taken past the fields' limits doesn't jump when it's dragged" {
  var scene = Scene()
  speck = scene.add(Layer { ..box("speck"), scale: Track(2.0) })
  chip = scene.add(box("chip", x: 400.0))
  regroup.reparent(edit scene, chip, Place { parent: speck }, 0)
  slide(edit scene, chip, Point { x: -5.0, y: 0.0 }, 0)
  expect scene.area_at(chip, 0)?.x.round() == 395.0
}

pub type Wide = Int where 1 <= it <= 200
pub type Zoom = Int where 10 <= it <= 400

// A layer whose id is 2, inside another that's scaled about another origin.
data Nested { width: Wide, height: Wide, zooms: [Zoom; 2], origins: [Origin; 2] }

fn Nested.scene(self) -> Scene {
  var scene = Scene(), parent: Id? = none
  for i in 0..2 {
    look = Look { width: @width, height: @height, origin: @origins[i] }
    layer = Layer { ..box("card", x: 30.0, y: -7.0), look, scale: Track(F64(@zooms[i])) }
    parent = scene.add(layer, Place { parent })
  }

  scene
}

test "the Resize handle follows the pointer to the nearest size, from any origin" (
  nested: Nested,
  by: (u8, u8),
) {
  var scene = nested.scene()
  start = (try scene.area_at(2, 0)).far_corner()
  pull = Point { x: F64(by.0) / 8.0, y: F64(by.1) / 8.0 }
  resize(edit scene, 2, pull, 0)
  end = (try scene.area_at(2, 0)).far_corner()
  half_pixel = max(scene.pose_at(1, 0).scale, scene.pose_at(2, 0).scale) / 2.0 + 1e-6
  expect end.x.is_near(start.x + pull.x, half_pixel) and end.y.is_near(start.y + pull.y, half_pixel)
}

test "dragging the Scale handle to where it would be at some scale gives that scale" (
  nested: Nested,
  wanted: Zoom,
) {
  var scene = nested.scene()
  goal = Nested { ..nested, zooms: [nested.zooms[0], wanted] }.scene()
  (layer, pose) = (try goal.layer(2), goal.pose_at(2, 0))
  expect scale_handle(layer, pose).distance_to(pose.outward(named_point(layer))) > 0.0
  scale_to(edit scene, 2, scale_handle(layer, pose), 0)
  expect scene == goal
}

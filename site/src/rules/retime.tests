import ./scene { box }
import ./track { pinned, track_of }

fn sliding() -> Scene {
  var scene = Scene()
  x = track_of([(0, 1.0), (10, 2.0), (20, 3.0)])
  scene.add(Layer { ..box("card"), x, y: track_of([(5, 7.0)]) })
  scene
}

fn x_at(frame: Frame) -> Pin { Pin { layer: 1, property: :x, frame } }

test "a keyframe can pass another" {
  var scene = sliding()
  expect shift(edit scene, [x_at(0)], 15) == [x_at(15)]
  expect pinned(scene.layers[0].x) == [(10, 2.0), (15, 1.0), (20, 3.0)]
  expect pinned(scene.layers[0].y) == [(5, 7.0)]
}

test "a keyframe can't land on another, or leave the timeline" {
  var scene = sliding()
  expect shift(edit scene, [x_at(10)], each<Shift>(10, -10, -11, 591)) fails Refusal { .. }
  expect scene == sliding()
}

test "a keyframe can land where another is leaving" {
  var scene = sliding()
  shift(edit scene, pins_of(sliding().layers[0]), 10)
  expect scene.layers[0].key_frames() == [10, 15, 20, 30]
}

test "only the named keyframes are removed" {
  var scene = sliding()
  remove(edit scene, [x_at(5), x_at(10)])
  expect scene.layers[0].key_frames() == [0, 5, 20]
}

import ./curve { Preset }
import ./scene { Place, box }
import ./track { pinned, track_of }

// The list's id is 1, and its rows' are 2 to 5. The first row rises into place and fades in.
fn list() -> Scene {
  var scene = Scene()
  parent = scene.add(box("list"))
  for row in 0..4 {
    scene.add(box("row", x: F64(row), y: F64(row * 50)), Place { parent })
  }

  scene.change_layer(2, row => {
    row.y = track_of([(6, 20.0), (26, 0.0)], curve: Preset.overshoot.curve)
    row.opacity = track_of([(8, 0.0), (16, 100.0)])
  })

  scene
}

test "each item makes the same move, later, and ends as it was" {
  var scene = list()
  scene.change_layer(4, row => row.opacity.set_value(0, 50.0))
  Stagger { model: 2, gap: 4 }.apply(edit scene)

  (first, third) = (scene.layers[1], scene.layers[3])
  expect pinned(third.y) == [(14, 120.0), (34, 100.0)]
  expect pinned(third.opacity) == [(16, 0.0), (24, 50.0)]
  expect third.x == Track(2.0) and first == list().layers[1]
  expect every at in 0..30 {
    third.y.value_at(at + 8).is_near(first.y.value_at(at) + 100.0, 1e-9)
  }
}

test "items that are leaving start where they were" {
  var scene = list()
  Stagger { model: 2, gap: 4, rest: :leaving }.apply(edit scene)
  expect pinned(scene.layers[3].y) == [(14, 100.0), (34, 80.0)]
}

test "the order says who goes first" {
  expect Stagger { model: 2, order: :backward }.cues(list()).map(cue => cue.start) == [15, 12, 9, 6]
  expect Stagger { model: 2, order: :outward }.cues(list()).map(cue => cue.end) == [29, 26, 26, 29]
  expect List.filled_by(5, i => Order.outward.turn(i, 5)) == [2, 1, 0, 1, 2]
}

test "staggering twice is the same as once" (gap: Gap, order: Order, rest: Rest) {
  var scene = list()
  Stagger { model: 2, gap, order, rest }.apply(edit scene)
  once = scene.layers.map(row => (row.y.keys, row.opacity.keys))
  Stagger { model: 2, gap, order, rest }.apply(edit scene)
  expect scene.layers.map(row => (row.y.keys, row.opacity.keys)) == once
}

test "a stagger that would run off the timeline is refused" {
  var scene = list()
  scene.change_layer(2, row => row.y.add_key(595))
  expect Stagger { model: 2 }.apply(edit scene) fails Refusal { .. }
}

expect suggest_model(list(), each<Id?>(none, 1, 2, 5)) == 2
expect suggest_model(Scene(), none) is none

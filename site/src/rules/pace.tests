import ./examples { Example }
import ./handoff { rows }
import ./scene { Place, box }
import ./track { split_overshoot, track_of }

fn named(scene: Scene, name: Str) -> Layer {
  scene.layers.first_where(layer => layer.name == name) else panic("no layer is called {name}")
}

fn paced(
  take scene: Scene,
  start: Str,
  duration: Str,
  cover: Cover = :everything,
  is_reversed: Bool = false,
) -> Scene {
  Pace.read(scene, cover, start, duration, is_reversed: is_reversed).apply(edit scene)
  scene
}

fn reason(scene: Scene, start: Str, duration: Str) -> Text {
  _ = paced(scene, start, duration) catch refused { return refused.reason }
  "accepted"
}

fn alone(layer: Layer) -> Scene {
  var scene = Scene()
  scene.add(layer) catch _ { panic("an empty scene has room") }
  scene
}

fn row_starts(scene: Scene) -> List<Frame> {
  ["Row 1", "Row 2", "Row 3", "Row 4"].map(name => named(scene, name).key_frames()[0])
}

test "the example reversed shows its frames in the opposite order, and comes back" {
  example = Example.dialog.scene()
  back = paced(example, "0", "800", is_reversed: true)
  for layer in example.layers {
    for frame in 0..=48 {
      expect (try back.area_at(layer.id, 48 - frame)).is_near(
        try example.area_at(layer.id, frame),
        1e-6,
      )
      expect back.pose_at(layer.id, 48 - frame).opacity
        .is_near(example.pose_at(layer.id, frame).opacity, 1e-6)
    }
  }

  expect paced(back, "0", "800", is_reversed: true) == example
}

test "one property is paced alone, to the nearest frames" {
  example = Example.dialog.scene()
  dialog = named(example, "Dialog")
  scene = paced(example, "100", "260", cover: :track(dialog.id, :y))
  expect named(scene, "Dialog").y.frames() == [6, 22]
  changed = rows(scene).filter(row => not rows(example).has(row))
  expect changed.map(row => (row.layer, row.property, row.delay, row.duration))
    == [("Dialog", "Y", 100, 267)]
}

test "a layer is paced with all that's in it, and the timeline grows" {
  example = Example.dialog.scene()
  people = Cover.branch(named(example, "People").id)
  expect people.span(people.layers(example)) == (9, 42)
  scene = paced(example, "500", "550", cover: people)
  expect row_starts(scene) == [30, 33, 36, 39] and scene.length() == 63
  expect named(scene, "Send button") == named(example, "Send button")
}

test "what's typed goes to the nearest frame, and a half rounds up" {
  (typed, frames) = each(("25", 2), ("24.9", 1), (" 9 ", 1), ("75", 5), ("1e3", 60))
  pace = Pace.read(Example.dialog.scene(), :everything, typed, typed)
  expect pace.start == frames and pace.duration == frames
}

test "a refusal gives its reason" {
  example = Example.dialog.scene()
  expect paced(example, "9200", "800").key_frames().max() == 600
  expect reason(example, each("9500", "9209", "1e308"), "800") == too_late.reason
  expect reason(example, "0", "1e308") == too_late.reason
  expect reason(example, "-50", "800") == "Start can't be negative."
  expect reason(example, "-1", "800") == "Start can't be negative."
  expect reason(example, "", "800") == "Start has to be a number of milliseconds."
  for typed in ["5", "0", "-800"] {
    expect reason(example, "0", typed) == "Duration comes to less than a frame, which is 17 ms."
  }

  for typed in ["soon", "NaN", "inf", "400 ms"] {
    expect reason(example, "0", typed) == "Duration has to be a number of milliseconds."
  }

  expect reason(Scene(), "0", "800") == "There are no keyframes to pace."
  expect reason(alone(box("A")), "0", "800") == "There are no keyframes to pace."
}

test "two keyframes on a frame are refused, by the layer's name in the table" {
  var x = split_overshoot()
  x.set_value(30, 401.0)
  var scene = alone(Layer { ..box("A"), x })
  expect reason(scene, "0", "17") == "A would have two X keyframes on the same frame."
  scene.add(box("A"), Place { before: 1 })
  expect reason(scene, "0", "17") == "A (no. 2) would have two X keyframes on the same frame."
}

test "keyframes that are all on one frame go to Start, whatever Duration says" {
  scene = alone(Layer { ..box("A"), x: track_of([(0, 5.0)]) })
  expect paced(scene, "250", each("0", "soon", "900")).key_frames() == [15]
  expect paced(scene, "0", "0", is_reversed: true) == scene
}

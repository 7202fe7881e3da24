import ./examples { Example }
import ./handoff { rows }
import ./scene { Place, box, named }
import ./sketches { Reworks, Sketch, reworked, scene_of }
import ./track { split_overshoot, track_of }

fn paced(
  take scene: Scene,
  start: Str,
  duration: Str,
  cover: Cover = :everything,
  is_reversed: Bool = false,
) -> Scene {
  Pace.read(scene, cover, start, duration, is_reversed: is_reversed).apply(edit scene)
  scene
}

fn reason(scene: Scene, start: Str, duration: Str) -> Text {
  _ = paced(scene, start, duration) catch refused { return refused.reason }
  "accepted"
}

fn alone(layer: Layer) -> Scene {
  var scene = Scene()
  scene.add(layer) catch _ { panic("an empty scene has room") }
  scene
}

fn row_starts(scene: Scene) -> List<Frame> {
  ["Row 1", "Row 2", "Row 3", "Row 4"].map(name => named(scene, name).key_frames()[0])
}

test "the example reversed shows its frames in the opposite order, and comes back" {
  example = Example.dialog.scene()
  back = paced(example, "0", "800", is_reversed: true)
  for layer in example.layers {
    for frame in 0..=48 {
      expect (try back.area_at(layer.id, 48 - frame)).is_near(
        try example.area_at(layer.id, frame),
        1e-6,
      )
      expect back.pose_at(layer.id, 48 - frame).opacity
        .is_near(example.pose_at(layer.id, frame).opacity, 1e-6)
    }
  }

  expect paced(back, "0", "800", is_reversed: true) == example
}

test "one property is paced alone, to the nearest frames" {
  example = Example.dialog.scene()
  dialog = named(example, "Dialog")
  scene = paced(example, "100", "260", cover: :track(dialog.id, :y))
  expect named(scene, "Dialog").y.frames() == [6, 22]
  changed = rows(scene).filter(row => not rows(example).has(row))
  expect changed.map(row => (row.layer, row.property, row.delay, row.duration))
    == [("Dialog", "Y", 100, 267)]
}

test "a layer is paced with all that's in it, and the timeline grows" {
  example = Example.dialog.scene()
  people = Cover.branch(named(example, "People").id)
  expect people.span(people.layers(example)) == (9, 42)
  scene = paced(example, "500", "550", cover: people)
  expect row_starts(scene) == [30, 33, 36, 39] and scene.length() == 63
  expect named(scene, "Send button") == named(example, "Send button")
}

test "what's typed goes to the nearest frame, and a half rounds up" {
  (typed, frames) = each(("25", 2), ("24.9", 1), (" 9 ", 1), ("75", 5), ("1e3", 60))
  pace = Pace.read(Example.dialog.scene(), :everything, typed, typed)
  expect pace.start == frames and pace.duration == frames
}

test "a refusal gives its reason" {
  example = Example.dialog.scene()
  expect paced(example, "9200", "800").key_frames().max() == 600
  expect reason(example, each("9500", "9209", "1e308"), "800") == too_late.reason
  expect reason(example, "0", "1e308") == too_late.reason
  expect reason(example, "-50", "800") == "Start can't be negative."
  expect reason(example, "-1", "800") == "Start can't be negative."
  expect reason(example, "", "800") == "Start has to be a number of milliseconds."
  for typed in ["5", "0", "-800"] {
    expect reason(example, "0", typed) == "Duration comes to less than a frame, which is 17 ms."
  }

  for typed in ["soon", "NaN", "inf", "400 ms"] {
    expect reason(example, "0", typed) == "Duration has to be a number of milliseconds."
  }

  expect reason(example, "0", "33")
    == "Send button would have two Opacity keyframes on the same frame."
  expect reason(Scene(), "0", "800") == "There are no keyframes to pace."
  expect reason(alone(box("A")), "0", "800") == "There are no keyframes to pace."
}

test "two keyframes on a frame are refused, by the layer's name in the table" {
  var x = split_overshoot()
  x.set_value(30, 401.0)
  var scene = alone(Layer { ..box("A"), x })
  expect reason(scene, "0", "17") == "A would have two X keyframes on the same frame."
  scene.add(box("A"), Place { before: 1 })
  expect reason(scene, "0", "17") == "A (no. 2) would have two X keyframes on the same frame."
}

test "keyframes that are all on one frame go to Start, whatever Duration says" {
  scene = alone(Layer { ..box("A"), x: track_of([(0, 5.0)]) })
  expect paced(scene, "250", each("0", "soon", "900")).key_frames() == [15]
  expect paced(scene, "0", "0", is_reversed: true) == scene
}

test "the example at twice the speed keeps its rows even" {
  scene = paced(Example.dialog.scene(), "0", "400")
  expect named(scene, "Dialog").y.frames() == [0, 15]
  expect named(scene, "Send button").opacity.frames() == [12, 17]
  for i, begin in [5, 7, 9, 11] {
    row = named(scene, "Row {i + 1}")
    expect row.x.frames() == [begin, begin + 12] and row.opacity.frames() == [begin, begin + 6]
  }

  expect row_starts(paced(Example.dialog.scene(), "0", "400", is_reversed: true)) == [9, 7, 5, 3]
}

// Sibling boxes that each fade in over 12 frames.
pub fn fading(begins: [Frame]) -> Scene {
  var scene = Scene()
  for i, begin in begins {
    opacity = track_of([(begin, 0.0), (begin + 12, 100.0)])
    scene.add(Layer { ..box("Box {i + 1}"), opacity }) catch _ { panic("there's room") }
  }

  scene
}

fn begins_of(scene: Scene) -> List<Frame> { scene.layers.map(layer => layer.key_frames()[0]) }

test "a list stays even though its total differs, whether or not an item is split" {
  var list = fading([0, 3, 6, 9, 12, 15, 18, 21, 24, 27])
  is_split = each(false, true)
  if is_split { list.change_layer(3, it => it.opacity.add_key(11)) }
  for i, layer in paced(list, "0", "333").layers {
    expect layer.key_frames() == if is_split and i == 2 { [4, 7, 10] } else { [2 * i, 2 * i + 6] }
  }
}

test "siblings that aren't evenly spaced are no list" {
  scene = paced(fading([0, 3, 6, 9, 12, 15, 18, 21, 24, 28]), "0", "333")
  expect begins_of(scene) == [0, 2, 3, 5, 6, 8, 9, 11, 12, 14]
}

test "items may begin together, and a gap is never less than a frame" {
  expect begins_of(paced(fading([2, 1, 0, 0, 1, 2]), "0", "50")) == [2, 1, 0, 0, 1, 2]
  expect begins_of(paced(fading([1, 0, 0, 1]), "0", "50")) == [0, 0, 0, 0]
}

test "it's the list's real end that has to be within ten seconds" {
  list = fading([0, 3, 6, 9, 12, 15, 18, 21, 24, 27])
  expect reason(list, "9650", "333") == too_late.reason
  expect paced(list, "9300", "733").key_frames().max() == 599
}

pub fn growing(name: Str, begin: Frame, end: Frame) -> Layer {
  Layer { ..box(name), scale: track_of([(begin, 0.0), (end, 100.0)]) }
}

// Rows that fade in 3 frames apart. `contents` is given the frame on which a row begins.
pub fn filled_rows(count: Size, contents: fn(Frame) -> List<Layer>) -> Scene {
  var scene = fading(List.filled_by(count, i => 3 * i))
  for i in 0..count {
    for layer in contents(3 * i) {
      scene.add(layer, Place { parent: i + 1 }) catch _ { panic("there's room") }
    }
  }

  scene
}

// The frames of a row's keyframes, and then those of each layer inside it.
fn row_frames(scene: Scene, row: Id) -> List<List<Frame>>? {
  scene.branch(row)?.map(layer => layer.key_frames())
}

test "an icon that grows on its row's frames stays on them" {
  scene = paced(filled_rows(12, begin => [growing("Icon", begin, begin + 12)]), "0", "375")
  expect row_frames(scene, 12) == [[22, 28], [22, 28]]
  expect rows(scene).reversed()[..2].map(row => (row.delay, row.duration))
    == [(367, 100), (367, 100)]
}

test "icons that would begin before the span in the earliest row wait for no row" {
  scene = paced(filled_rows(12, _ => [growing("Icon", 0, 12)]), "0", "375")
  for row in 1..=12 {
    expect row_frames(scene, row) == [[2 * row - 2, 2 * row + 4], [0, 6]]
  }
}

test "a dot keeps its place in its row, either way round" {
  list = filled_rows(10, begin => [growing("Dot", begin + 2, begin + 12)])
  expect row_frames(paced(list, "0", "333"), 10) == [[18, 24], [19, 24]]
  expect row_frames(paced(list, "0", "333", is_reversed: true), 1) == [[18, 24], [18, 23]]
}

test "a list inside an item stays even, and waits for the item" {
  grid = filled_rows(3, begin => [0, 3, 6].map(it => growing("Cell", begin + it, begin + it + 6)))
  scene = paced(grid, "0", "150")
  expect row_frames(scene, 1) == [[0, 6], [0, 3], [2, 5], [4, 7]]
  expect row_frames(scene, 2) == [[2, 8], [2, 5], [4, 7], [6, 9]]
  expect row_frames(scene, 3) == [[4, 10], [4, 7], [6, 9], [8, 11]]
}

// Three rows of three cells. Each cell holds a spark that begins with the row, and so before the
// cell.
fn sparkling(first: Frame, cell_gap: Frame) -> Scene {
  var scene = fading([first, first + 3, first + 6])
  for row in 1..=3 {
    begin = first + 3 * (row - 1)
    for turn in 0..3 {
      own = begin + turn * cell_gap
      cell = scene.add(growing("Cell", own, own + 4), Place { parent: row })
      scene.add(growing("Spark", begin, begin + 6), Place { parent: cell })
    }
  }

  scene
}

fn spark_begins(scene: Scene) -> List<Frame> {
  scene.layers.filter(layer => layer.name == "Spark").map(layer => layer.key_frames()[0])
}

test "what's too early to wait for its cell still waits for its row" {
  scene = paced(sparkling(0, 3), "0", "150")
  expect row_frames(scene, 3)?.first() == [4, 10]
  expect spark_begins(scene) == [0, 0, 0, 2, 2, 2, 4, 4, 4]
}

// The cells' gap of 4 goes to 1, so each row's last spark would be a frame before the row.
test "waiting for its cell doesn't put a layer before its row" {
  var before = sparkling(12, 4)
  before.add(growing("Backdrop", 0, 45))
  scene = paced(before, "0", "250")
  expect row_frames(scene, 1)?.first() == [4, 8]
  expect spark_begins(scene) == [4, 4, 4, 5, 5, 5, 6, 6, 6]
  expect reason(before, "0", "7e10") == too_late.reason
}

test "any scene reversed shows its frames in the opposite order, and comes back" (
  sketches: [Sketch; 5],
  reworks: Reworks,
) {
  scene = reworked(scene_of(sketches, (_, _) => true), reworks)
  (first, last) = (try scene.key_frames().min(), try scene.key_frames().max())
  pace = Pace { cover: :everything, start: first, duration: u32(last - first), is_reversed: true }
  var back = copy scene
  pace.apply(edit back)
  var again = copy back
  pace.apply(edit again)

  for at, layer in scene.layers {
    for property in Property.all {
      (was, now) = (layer.track(property), again.layers[at].track(property))
      expect now.frames() == was.frames() and now.unsplit().frames() == was.unsplit().frames()

      // Where a curve is vertical, rounding in its time shows in its value.
      for frame in first..=last {
        mirror = back.layers[at].track(property).value_at(first + last - frame)
        expect mirror.is_near(was.value_at(frame), 0.1)
        expect now.value_at(frame).is_near(was.value_at(frame), 0.1)
      }
    }
  }
}

test "with nothing altered, any scene is left exactly as it was" (
  sketches: [Sketch; 5],
  reworks: Reworks,
) {
  scene = reworked(scene_of(sketches, (_, _) => true), reworks)
  (first, last) = (try scene.key_frames().min(), try scene.key_frames().max())
  (start, end) = (move.milliseconds(first), move.milliseconds(last))
  expect paced(scene, "{start}", "{end - start}") == scene
}

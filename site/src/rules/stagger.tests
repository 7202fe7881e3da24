import ./curve { Curve, Preset }
import ./origin { Origin }
import ./regroup
import ./scene { Place, box }
import ./sketches { Early, Pick, Reworks, Sketch, reworked, scene_of }
import ./track { pinned, track_of }

// The list's id is 1, and its rows' are 2 to 5. The first row rises into place and fades in.
fn list() -> Scene {
  var scene = Scene()
  parent = scene.add(box("list"))
  for row in 0..4 {
    scene.add(box("row", x: F64(row), y: F64(row * 50)), Place { parent })
  }

  scene.change_layer(2, row => {
    row.y = track_of([(6, 20.0), (26, 0.0)], curve: Preset.overshoot.curve)
    row.opacity = track_of([(8, 0.0), (16, 100.0)])
  })

  scene
}

test "each item makes the same move, later, and ends as it was" {
  var scene = list()
  scene.change_layer(4, row => row.opacity.set_value(0, 50.0))
  Stagger { model: 2, gap: 4 }.apply(edit scene)

  (first, third) = (scene.layers[1], scene.layers[3])
  expect pinned(third.y) == [(14, 120.0), (34, 100.0)]
  expect pinned(third.opacity) == [(16, 0.0), (24, 50.0)]
  expect third.x == Track(2.0) and first == list().layers[1]
  expect every at in 0..30 {
    third.y.value_at(at + 8).is_near(first.y.value_at(at) + 100.0, 1e-9)
  }
}

test "a split move is staggered just as the whole one would be" {
  curve = each(Preset.overshoot.curve, Curve(1.0, 2.5, 0.0, -1.5))
  whole = track_of([(6, 20.1), (26, 0.1)], curve: curve)
  var scene = list()
  scene.change_layer(2, row => {
    row.y = whole
    row.y.add_key(13)
    row.y.add_key(17)
  })

  Stagger { model: 2, gap: 4 }.apply(edit scene)
  third = scene.layers[3].y
  expect third.frames() == [14, 21, 25, 34]
  expect every at in 0..30 {
    third.value_at(at + 8).is_near(whole.value_at(at) + 99.9, 1e-9)
  }
}

// How many gaps an item waits, by counting those that go before it.
fn plain_turn(order: Order, index: Int, count: Int) -> Int {
  (above, below) = (index, count - 1 - index)
  match order {
    :forward => above
    :backward => below
    :outward => (count - 1) / 2 - min(above, below)
  }
}

test "each item plays the model's move on every frame, however that was split or edited" (
  sketches: [Sketch; 5],
  reworks: Reworks,
  still: Property,
  chosen: Pick,
  gap: Gap,
  order: Order,
  rest: Rest,
) {
  before =
    reworked(scene_of(sketches, (id, property) => id != chosen or property != still), reworks)
  var after = copy before
  stagger = Stagger { model: chosen, gap, order, rest }
  stagger.apply(edit after)

  model = try before.layer(chosen)
  items = before.layers.filter(layer => before.parent(layer.id) == before.parent(chosen))
  moving = Property.all.filter(property => model.track(property).keys.size > 0)
  if moving.is_empty() { return }
  own_frames = moving.flat_map(property => model.track(property).frames())
  (first, last) = (try own_frames.min(), try own_frames.max())
  earliest = try items.flat_map(item => moving.flat_map(it => item.track(it).frames())).min()
  resting: Frame = if rest == :leaving { 0 } else { 600 }
  for i, item in items {
    delay = earliest + gap * plain_turn(order, i, items.size) - first
    cue = stagger.cues(before)[i]
    expect (cue.item.id, cue.start, cue.end) == (item.id, first + delay, last + delay)
    for property in moving {
      (source, played) = (model.track(property), (try after.layer(item.id)).track(property))
      (from, to) = (source.value_at(resting), item.track(property).value_at(resting))
      for frame in first..=last {
        var wanted: F64 = source.value_at(frame)
        if property is :x | :y {
          wanted += to - from
        } else if from >= 1.0 and to >= 1.0 {
          room = max(1.0, 100.0 / source.highest_stop())
          wanted *= if property == :opacity { min(to / from, room) } else { to / from }
        }

        expect played.value_at(frame + delay).is_near(wanted, 1e-6)
      }
    }
  }
}

test "a move that dims the model dims the opaque items too" {
  var scene = list()
  scene.change_layer(2, row => row.opacity = track_of([(8, 100.0), (16, 50.0)]))
  Stagger { model: 2, gap: 4 }.apply(edit scene)
  expect pinned(scene.layers[3].opacity) == [(16, 100.0), (24, 50.0)]
}

type Percent = Int where 1 <= it <= 100

test "an item shows all of a fade, and rests as near its own opacity as that allows" (
  stops: [Percent; 3],
  own: Percent,
  curve: Curve,
  cuts: [Early; 2],
  rest: Rest,
) {
  frames: [Frame; 3] = [0, 20, 40]
  var fade = track_of(List.filled_by(3, i => (frames[i], F64(stops[i]))), curve: curve)
  for cut in cuts { fade.add_key(cut) }
  var scene = Scene()
  model = scene.add(Layer { ..box("model"), opacity: fade })
  scene.add(Layer { ..box("item"), opacity: Track(F64(own)) })
  Stagger { model, gap: 0, rest }.apply(edit scene)

  item = scene.layers[1]
  shown = frames.map(frame => item.shown_at(:opacity, frame))
  expect every i in 1..3 {
    (shown[i] / shown[0]).is_near(F64(stops[i]) / F64(stops[0]), 1e-6)
  }

  resting = item.shown_at(:opacity, rest.frame)
  expect resting.is_near(F64(own), 1e-6)
    or (resting < F64(own) and shown.any(value => value.is_near(100.0, 1e-6)))
  expect scene.layers[0].opacity == fade
}

// A grows from its left. B is still at 100%, and C at 80%. Their ids are 1 to 3.
pub fn trio() -> Scene {
  var scene = Scene(), first = box("A")
  (first.look.origin, first.scale) = (:left, track_of([(0, 0.0), (12, 100.0)]))
  scene.add(first)
  scene.add(box("B", y: 50.0))
  scene.add(Layer { ..box("C", y: 100.0), scale: Track(80.0) })
  scene
}

fn origins_after(stagger: Stagger, take scene: Scene) -> List<Origin> {
  stagger.apply(edit scene)
  scene.layers.map(layer => layer.look.origin)
}

expect origins_after(Stagger { model: 1, rest: each(Rest.all) }, trio()) == [:left, :left, :center]

test "a fade spreads no origin, even beside Scale keyframes that only hold" {
  var scene = trio()
  scale = each(Track(100.0), track_of([(0, 100.0)]), track_of([(0, 100.0), (12, 100.0)]))
  scene.change_layer(1, it => (it.scale, it.opacity) = (scale, track_of([(0, 0.0), (12, 100.0)])))
  expect origins_after(Stagger { model: 1 }, scene) == [:left, :center, :center]
}

test "Center is spread like any other origin, but only to the list's own items" {
  var scene = trio()
  scene.add(box("inside C"), Place { parent: 3 })
  for id in 1..=4 {
    scene.change_layer(id, it => it.look.origin = if id == 1 { :center } else { :top })
  }

  expect origins_after(Stagger { model: 1 }, scene) == [:center, :center, :top, :top]
}

test "an item that has its own Scale move rests at the end that was chosen" {
  var scene = trio()
  scene.change_layer(2, it => it.scale = track_of([(0, 100.0), (12, 40.0)]))
  scene.change_layer(3, it => it.scale = track_of([(0, 40.0), (12, 100.0)]))
  expect origins_after(Stagger { model: 1 }, scene) == [:left, :center, :left]
  expect origins_after(Stagger { model: 1, rest: :leaving }, scene) == [:left, :left, :center]
}

test "an item that a new parent has left a rounding off 100% still takes the origin" {
  var scene = trio()
  parent = scene.add(Layer { ..box("holder"), scale: Track(107.0) })
  regroup.reparent(edit scene, 2, Place { parent }, 0)
  regroup.reparent(edit scene, 2, Place { before: 3 }, 0)
  scene.remove(parent)
  expect scene.layers[1].scale.still != 100.0
  expect origins_after(Stagger { model: 1 }, scene) == [:left, :left, :center]
}

test "whichever origins are spread, every layer rests where it did" (
  sketches: [Sketch; 5],
  is_full_size: [Bool; 5],
  chosen: Pick,
  rest: Rest,
) {
  var before = scene_of(sketches, (id, _) => id == chosen)
  for id in 1..=5 {
    if is_full_size[id - 1] {
      before.change_layer(id, it => it.set(:scale, rest.frame, 100.0))
    }
  }

  var after = copy before
  Stagger { model: chosen, gap: 0, rest }.apply(edit after)
  expect every id in 1..=5 { regroup.is_in_place(before, after, id, rest.frame) }
}

test "items that are leaving start where they were" {
  var scene = list()
  Stagger { model: 2, gap: 4, rest: :leaving }.apply(edit scene)
  expect pinned(scene.layers[3].y) == [(14, 100.0), (34, 80.0)]
}

test "the order says who goes first" {
  expect Stagger { model: 2, order: :backward }.cues(list()).map(cue => cue.start) == [15, 12, 9, 6]
  expect Stagger { model: 2, order: :outward }.cues(list()).map(cue => cue.end) == [29, 26, 26, 29]
  expect List.filled_by(5, i => Order.outward.turn(i, 5)) == [2, 1, 0, 1, 2]
}

test "staggering twice is the same as once" (gap: Gap, order: Order, rest: Rest) {
  var scene = list()
  Stagger { model: 2, gap, order, rest }.apply(edit scene)
  once = scene.layers.map(row => (row.y.keys, row.opacity.keys))
  Stagger { model: 2, gap, order, rest }.apply(edit scene)
  expect scene.layers.map(row => (row.y.keys, row.opacity.keys)) == once
}

test "a stagger that would run off the timeline is refused" {
  var scene = list()
  scene.change_layer(2, row => row.y.add_key(595))
  expect Stagger { model: 2 }.apply(edit scene) fails Refusal { .. }
}

expect suggest_model(list(), each<Id?>(none, 1, 2, 5)) == 2
expect suggest_model(Scene(), none) is none

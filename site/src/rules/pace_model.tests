// Compares Pace with a slow model that's written from its rules, on scenes with lists and near
// misses.
import ./cover { Cover }
import ./curve { Preset }
import ./layer { Id, Property }
import ./move { Amount }
import ./pace { Pace }
import ./scene { Place, Scene, box }
import ./sketches { Early }
import ./track { Track, pinned, track_of }

// The last two have the same frames, but not property by property.
table Pattern | x: List<Int> | opacity: List<Int> {
  slide       | [0, 12]      | []
  blink       | []           | [0]
  enter       | [0, 5, 12]   | [0, 7]
  swapped     | [0, 7]       | [0, 5, 12]
}

type Slot = Int where 0 <= it <= 3
type Gap = Int where 1 <= it <= 5
type Length = u32 where 1 <= it <= 70
type Reach = everything | parent | all_of(Slot) | fade_of(Slot)

// Most items have the scene's usual pattern. `cut` is where its moves are split, if it's inside
// them.
data Item { is_nested: Bool, odd: Pattern?, slot: Slot, cut: Early }

// The ordinary keyframes of one property, by their frames.
data Line { id: Id, is_nested: Bool, property: Property, frames: List<Int> }

fn nearest(frames: Int, duration: Int, span: Int) -> Int {
  if span == 0 {
    0
  } else {
    (F64(frames * duration) / F64(span) + 0.5).floor().to_int_clamped()
  }
}

fn begin_of(lines: [Line], id: Id) -> Int {
  lines.filter(line => line.id == id).map(line => line.frames[0]).min() else panic("it has a line")
}

fn shape_of(lines: [Line], id: Id) -> List<(Bool, Property, List<Int>)> {
  lines
    .filter(line => line.id == id)
    .map(line => (line.is_nested, line.property, line.frames.map(it => it - begin_of(lines, id))))
}

// The covered lines afterward, in the same order.
fn modeled(take lines: List<Line>, pace: Pace) -> List<Line> {
  all = lines.flat_map(line => line.frames).sorted()
  (first, last) = (all[0], all[all.size - 1])
  if pace.is_reversed {
    for edit line in lines {
      line.frames = line.frames.reversed().map(it => first + last - it)
    }
  }

  lines.map(line => {
    alike = lines.filter(it => shape_of(lines, it.id) == shape_of(lines, line.id))
    begins = Set.of(alike.map(it => begin_of(lines, it.id))).keys().sorted()
    gaps = Set.of(List.filled_by(begins.size - 1, i => begins[i + 1] - begins[i])).keys()
    var leader = copy line, delay = 0
    if begins.size >= 3 and gaps.size == 1 {
      leader = alike.first_where(
        it => it.property == line.property and begin_of(lines, it.id) == begins[0]
      ) else panic("one is earliest")
      turn = begins.count(it => it < begin_of(lines, line.id))
      delay = turn * max(1, nearest(gaps[0], pace.duration, last - first))
    }

    Line {
      ..line,
      frames: leader.frames.map(
        it => pace.start + nearest(it - first, pace.duration, last - first) + delay
      ),
    }
  })
}

fn Line.track(self, is_reversed: Bool = false) -> Track {
  var values: List<Amount> = [10.0, 90.0, 40.0]
  values.truncate(@frames.size)
  if is_reversed { values.reverse() }
  preset = if is_reversed { Preset.wind_up } else { Preset.overshoot }
  track_of(List.filled_by(values.size, i => (@frames[i], values[i])), curve: preset.curve)
}

test "Pace agrees with the model" (
  items: [Item; 10],
  usual: Pattern,
  gap: Gap,
  reach: Reach,
  timing: (Early, Length, Bool),
) {
  // Layer 1 is the parent of those that are nested.
  var scene = Scene(), lines = List<Line>()
  scene.add(box("Parent"))
  for i, item in items {
    id = scene.add(box("Item"), Place { parent: if item.is_nested { 1 } else { none } })
    pattern = if i % 2 == 0 { usual } else { item.odd else usual }
    for (property, frames) in [(Property.x, pattern.x), (Property.opacity, pattern.opacity)] {
      if frames.is_empty() { continue }
      line = Line {
        id,
        is_nested: item.is_nested,
        property,
        frames: frames.map(it => 2 + it + gap * item.slot),
      }

      var track = line.track()
      if 0 < track.passed_by(item.cut) < track.keys.size { track.add_key(item.cut) }
      scene.change_layer(id, it => it.track(property) = track)
      lines.push(line)
    }
  }

  (cover, covered) = match reach {
    :everything => (Cover.everything, lines)
    :parent => (Cover.branch(1), lines.filter(it => it.is_nested))
    :all_of(nth) => (Cover.branch(nth + 2), lines.filter(it => it.id == nth + 2))
    :fade_of(nth) => (
      Cover.track(nth + 2, :opacity),
      lines.filter(it => it.id == nth + 2 and it.property == :opacity),
    )
  }

  // Late starts bring the end of the timeline within reach.
  pace = Pace { cover, start: timing.0 * 15, duration: timing.1, is_reversed: timing.2 }
  wanted = if covered.is_empty() { covered } else { modeled(covered, pace) }
  fits = not wanted.is_empty() and wanted.all(line => {
    Set.of(line.frames).size == line.frames.size and line.frames.all(it => it <= 600)
  })

  before = copy scene
  pace.apply(edit scene) catch _ {
    expect not fits and scene == before
    return
  }

  expect fits
  for line in lines {
    track = (try scene.layer(line.id)).track(line.property)
    if wanted.first_where(it => it.id == line.id and it.property == line.property) is some(moved) {
      plain = moved.track(is_reversed: pace.is_reversed)
      expect pinned(track.unsplit()) == pinned(plain)
      expect every frame in moved.frames[0]..=moved.frames[moved.frames.size - 1] {
        track.value_at(frame) == plain.value_at(frame)
      }
    } else {
      expect track == (try before.layer(line.id)).track(line.property)
    }
  }
}

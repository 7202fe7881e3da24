// Compares Pace with a slow model that's written from its rules, on scenes with lists and near
// misses.
import ./cover { Cover }
import ./curve { Preset }
import ./layer { Id, Property }
import ./move { Amount }
import ./pace { Pace }
import ./scene { Place, Scene, box }
import ./sketches { Early }
import ./track { Track, pinned, track_of }

// The last two have the same frames, but not property by property.
table Pattern | x: List<Int> | opacity: List<Int> {
  slide       | [0, 12]      | []
  blink       | []           | [0]
  enter       | [0, 5, 12]   | [0, 7]
  swapped     | [0, 7]       | [0, 5, 12]
}

type Slot = Int where 0 <= it <= 3
type Gap = Int where 1 <= it <= 5
type Length = u32 where 1 <= it <= 70
type Reach = everything | parent | all_of(Slot) | fade_of(Slot)

// Most items have the scene's usual pattern. `cut` is where its moves are split, if it's inside
// them.
data Item { is_nested: Bool, odd: Pattern?, slot: Slot, cut: Early }

// The ordinary keyframes of one property, by their frames. `around` is all that its layer is
// inside.
data Line { id: Id, around: List<Id>, property: Property, frames: List<Int> }

// An item was stretched as if it were `earlier` frames earlier, and then given a delay.
data Waited { id: Id, earlier: Int, delay: Int }

fn nearest(frames: Int, duration: Int, span: Int) -> Int {
  if span == 0 {
    0
  } else {
    (F64(frames * duration) / F64(span) + 0.5).floor().to_int_clamped()
  }
}

fn begin_of(lines: [Line], id: Id) -> Int {
  lines.filter(line => line.id == id).map(line => line.frames[0]).min() else panic("it has a line")
}

fn shape_of(lines: [Line], id: Id) -> List<(List<Id>, Property, List<Int>)> {
  lines
    .filter(line => line.id == id)
    .map(line => (line.around, line.property, line.frames.map(it => it - begin_of(lines, id))))
}

// The covered lines afterward, in the same order.
fn modeled(take lines: List<Line>, pace: Pace) -> List<Line> {
  all = lines.flat_map(line => line.frames).sorted()
  (first, last) = (all[0], all[all.size - 1])
  if pace.is_reversed {
    for edit line in lines {
      line.frames = line.frames.reversed().map(it => first + last - it)
    }
  }

  // A line comes after those of the layers that it's inside.
  var paced = List<Line>(), items = List<Waited>()
  for line in lines {
    alike = lines.filter(it => shape_of(lines, it.id) == shape_of(lines, line.id))
    begins = Set.of(alike.map(it => begin_of(lines, it.id))).keys().sorted()
    gaps = Set.of(List.filled_by(begins.size - 1, i => begins[i + 1] - begins[i])).keys()
    is_item = begins.size >= 3 and gaps.size == 1
    begin = if is_item { begins[0] } else { begin_of(lines, line.id) }

    var earlier = 0, delay = 0
    hosts = items.filter(it => line.around.has(it.id))
    for host in hosts {
      if begin - host.earlier >= first { (earlier, delay) = (host.earlier, host.delay) }
    }

    for host in hosts.filter(it => begin_of(lines, it.id) <= begin) {
      stretched = pace.start + nearest(begin - earlier - first, pace.duration, last - first)
      while stretched + delay < begin_of(paced, host.id) { delay += 1 }
    }

    if is_item {
      turn = begins.count(it => it < begin_of(lines, line.id))
      earlier += begin_of(lines, line.id) - begin
      delay += turn * max(1, nearest(gaps[0], pace.duration, last - first))
      items.push(Waited { id: line.id, earlier, delay })
    }

    paced.push(Line {
      ..line,
      frames: line.frames.map(
        it => pace.start + nearest(it - earlier - first, pace.duration, last - first) + delay
      ),
    })
  }

  paced
}

fn Line.track(self, is_reversed: Bool = false) -> Track {
  var values: List<Amount> = [10.0, 90.0, 40.0]
  values.truncate(@frames.size)
  if is_reversed { values.reverse() }
  preset = if is_reversed { Preset.wind_up } else { Preset.overshoot }
  track_of(List.filled_by(values.size, i => (@frames[i], values[i])), curve: preset.curve)
}

test "Pace agrees with the model" (
  items: [Item; 10],
  usual: Pattern,
  gap: Gap,
  reach: Reach,
  timing: (Early, Length, Bool),
) {
  // Layer 1 is the parent of those that are nested.
  var scene = Scene(), lines = List<Line>()
  scene.add(box("Parent"))
  for i, item in items {
    id = scene.add(box("Item"), Place { parent: if item.is_nested { 1 } else { none } })
    pattern = if i % 2 == 0 { usual } else { item.odd else usual }
    for (property, frames) in [(Property.x, pattern.x), (Property.opacity, pattern.opacity)] {
      if frames.is_empty() { continue }
      line = Line {
        id,
        around: if item.is_nested { [1] } else { [] },
        property,
        frames: frames.map(it => 2 + it + gap * item.slot),
      }

      var track = line.track()
      if 0 < track.passed_by(item.cut) < track.keys.size { track.add_key(item.cut) }
      scene.change_layer(id, it => it.track(property) = track)
      lines.push(line)
    }
  }

  (cover, covered) = match reach {
    :everything => (Cover.everything, lines)
    :parent => (Cover.branch(1), lines.filter(it => it.around.has(1)))
    :all_of(nth) => (Cover.branch(nth + 2), lines.filter(it => it.id == nth + 2))
    :fade_of(nth) => (
      Cover.track(nth + 2, :opacity),
      lines.filter(it => it.id == nth + 2 and it.property == :opacity),
    )
  }

  // Late starts bring the end of the timeline within reach.
  pace = Pace { cover, start: timing.0 * 15, duration: timing.1, is_reversed: timing.2 }
  expect_modeled(scene, pace, lines, covered)
}

fn expect_modeled(take scene: Scene, pace: Pace, lines: [Line], covered: [Line]) {
  wanted = if covered.is_empty() { covered } else { modeled(covered, pace) }
  fits = not wanted.is_empty() and wanted.all(line => {
    Set.of(line.frames).size == line.frames.size and line.frames.all(it => it <= 600)
  })

  before = copy scene
  pace.apply(edit scene) catch _ {
    expect not fits and scene == before
    return
  }

  expect fits
  for line in lines {
    track = track_for(scene, line)
    if wanted.first_where(it => it.id == line.id and it.property == line.property) is some(moved) {
      plain = moved.track(is_reversed: pace.is_reversed)
      expect pinned(track.unsplit()) == pinned(plain)
      expect every frame in moved.frames[0]..=moved.frames[moved.frames.size - 1] {
        track.value_at(frame) == plain.value_at(frame)
      }
    } else {
      expect track == track_for(before, line)
    }
  }
}

fn track_for(scene: Scene, line: Line) -> Track {
  scene.layer(line.id)?.track(line.property) else panic("no layer goes")
}

// What a tier's first layer begins with, before its offset.
type Cue = outermost | parent | stage
type Offset = Int where -2 <= it <= 4

// What's inside each layer of the tier above: a list of three, or else one layer.
data Tier { is_single: Bool, is_grouped: Bool, cue: Cue, offset: Offset, gap: Gap, extra: Slot }

// Each tier is short enough that it often plays within the one above.
const tier_lengths = [30, 10, 2]

// Lists within lists, after a backdrop that may begin well before them.
data Nest { tiers: [Tier; 3], head_start: Early }

fn Nest.build(self) -> (Scene, List<Line>) {
  var scene = Scene(), lines = List<Line>()
  add_line(edit scene, edit lines, none, [4, 40])
  var hosts: List<Id?> = [none]
  for level, tier in @tiers {
    var added = List<Id?>()
    for host in hosts {
      cue = match tier.cue {
        :outermost => scene.lineage(host).first_where(id => lines.any(it => it.id == id))
        :parent => host
        :stage => none
      }

      parent = if tier.is_grouped { scene.add(box("Group"), Place { parent: host }) } else { host }
      for turn in 0..(if tier.is_single { 1 } else { 3 }) {
        begin = (cue.map(id => begin_of(lines, id)) else (6 + @head_start))
          + tier.offset
          + turn * tier.gap
        added.push(add_line(edit scene, edit lines, parent, [
          begin,
          begin + tier_lengths[level] + tier.extra,
        ]))
      }
    }

    hosts = added
  }

  (scene, lines)
}

fn add_line(edit scene: Scene, edit lines: List<Line>, parent: Id?, frames: [Int]) -> ignorable Id {
  id = scene.add(box("Layer"), Place { parent })
  line = Line { id, around: scene.lineage(parent), property: :x, frames }
  scene.change_layer(id, it => it.x = line.track())
  lines.push(line)
  id
}

type Roomy = u32 where 30 <= it <= 150

test "Pace agrees with the model on lists within lists" (
  nest: Nest,
  duration: Roomy,
  is_reversed: Bool,
) {
  (scene, lines) = nest.build()
  expect_modeled(scene, Pace { cover: :everything, start: 5, duration, is_reversed }, lines, lines)
}

// This asks nothing of the model, so it can't share a mistake in the rule.
test "contents that all play within an item's time never begin before it" (
  nest: Nest,
  duration: Roomy,
  is_reversed: Bool,
) {
  var (scene, lines) = nest.build()
  Pace { cover: :everything, start: 5, duration, is_reversed }.apply(edit scene) catch _ { return }
  for item in lines {
    if lines.count(it => it.around == item.around and it.id != 1) < 3 { continue }
    contents = lines.filter(it => it.around.has(item.id))
    if contents.all(it => item.frames[0] <= it.frames[0] and it.frames[1] <= item.frames[1]) {
      begin = track_for(scene, item).frames()[0]
      for inner in contents { expect track_for(scene, inner).frames()[0] >= begin }
    }
  }
}

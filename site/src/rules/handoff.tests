import ./examples { Example }
import ./move { Amount, last_frame }
import ./origin { Origin, menu }
import ./pace { Pace }
import ./scene { Place, box }
import ./sketches { Early, Reworks, Sketch, reworked, scene_of }
import ./track { split_overshoot, track_of }

pub fn opening() -> Scene {
  var scene = Scene()
  y = track_of([(3, 116.0), (21, 100.0), (30, 100.0), (36, 108.5)], curve: Preset.standard.curve)
  scene.add(Layer { ..box("My | card"), y, opacity: track_of([(1, 0.0), (2, 100.0)]) })
  scene.add(box("Still"))
  scene
}

test "the table lists each move by when it begins, and no holds" {
  expect as_markdown(rows(opening())).lines() == [
    "| Layer | Property | From | To | Delay (ms) | Duration (ms) | Easing |",
    "| --- | --- | --- | --- | --- | --- | --- |",
    `| My \| card | Opacity | 0% | 100% | 17 | 16 | linear |`,
    `| My \| card | Y | 116px | 100px | 50 | 300 | cubic-bezier(0.4, 0, 0.2, 1) |`,
    `| My \| card | Y | 100px | 108.5px | 500 | 100 | cubic-bezier(0.4, 0, 0.2, 1) |`,
  ]
  expect as_spreadsheet(rows(opening())).lines()[1]
    == "My | card\tOpacity\t0\t100\t%\t17\t16\tlinear"
}

test "a spreadsheet gets bare numbers, but never a formula" {
  (name, cell) = each(("A", "A"), ("=A1", `"'=A1"`), ("-A1", `"'-A1"`))
  var scene = Scene()
  scene.add(Layer { ..box(name), x: track_of([(0, -40.0), (30, 0.0)]) })
  expect as_spreadsheet(rows(scene)).lines() == [
    "Layer\tProperty\tFrom\tTo\tUnit\tDelay (ms)\tDuration (ms)\tEasing",
    "{cell}\tX\t-40\t0\tpx\t0\t500\tlinear",
  ]
}

test "a Scale row names its origin in both copies" {
  (origin, property) = each(
    (Origin.top_left, "Scale from top left"),
    (Origin.bottom, "Scale from bottom"),
    (Origin.center, "Scale"),
  )
  table = rows(menu(origin))
  expect as_markdown(table).lines()[2] == "| Menu | {property} | 50% | 100% | 0 | 200 | linear |"
  expect as_spreadsheet(table).lines()[1] == "Menu\t{property}\t50\t100\t%\t0\t200\tlinear"
}

pub fn sliding(name: Str) -> Layer { Layer { ..box(name), x: track_of([(0, 0.0), (6, 10.0)]) } }

test "layers that share a name are told apart by their parents, or else by number" {
  var scene = Scene()
  row = scene.add(box("Row 1"))
  scene.add(sliding("Avatar"), Place { parent: row })
  _ = scene.duplicate(row)
  for name in ["Dot", "Dot", "Dot 2"] { scene.add(sliding(name)) }
  expect rows(scene).map(it => it.layer)
    == ["Avatar, in Row 1", "Avatar, in Row 2", "Dot (no. 1)", "Dot (no. 2)", "Dot 2"]
}

test "a name that looks like a tag isn't copied as one" {
  var scene = Scene()
  scene.add(sliding("<Dialog>"))
  expect as_markdown(rows(scene)).lines()[2].starts_with(`| \<Dialog> | X |`)
}

// What a cell shows, or none if Markdown could take any of it for a mark.
fn as_rendered(cell: Str) -> Text? {
  var shown = "", is_escaped = false
  for letter in cell.chars {
    is_mark = letter is '\\' | '|' | '<' | '&' | '[' | '*' | '_' | '~' | '`' | '$'
    if letter == '\\' and not is_escaped {
      is_escaped = true
      continue
    }

    if is_mark != is_escaped or letter is '\n' | '\r' { return none }
    shown.push_char(letter)
    is_escaped = false
  }

  if is_escaped { none } else { shown }
}

type Ascii = u8 where it <= 127

test "any name reads the same in Markdown, on one line" (start: Text, end: List<Ascii>) {
  name = start + end.map(byte => "{Char(byte)}").join("")
  var scene = Scene()
  scene.add(sliding(name))
  row = try as_markdown(rows(scene)).cut_text("--- |\n| ").1
  cell = try row.strip_suffix(" | X | 0px | 10px | 0 | 100 | linear |")
  expect as_rendered(cell) == name.replace("\n", " ").replace("\r", " ")
}

test "any name stays in its own cell of a spreadsheet" (start: Text, end: List<Ascii>) {
  name = start + end.map(byte => "{Char(byte)}").join("")
  var scene = Scene()
  scene.add(sliding(name))
  cells: List<Text> = [name, "X", "0", "10", "px", "0", "100", "linear"]
  expect clipboard_text.read(as_spreadsheet(rows(scene)))[1..] == [cells]
}

// Plays the CSS moves as a browser would, from the numbers as they're written.
fn replayed(written: [CssMove], frame: Frame) -> F64? {
  move = written.last_where(it => it.start <= frame) else return written.first()?.from
  curve = try Curve.read(move.curve.numbers())
  share = curve.progress(F64(frame - move.start) / F64(move.end - move.start))
  move.from + (move.to - move.from) * share
}

test "the CSS moves retrace a move, however it's split" (
  curve: Curve,
  cuts: List<Early>,
  property: Property,
) {
  var track =
    track_of([(0, 0.0), (40, if property == :opacity { 100.0 } else { 700.0 })], curve: curve)
  for cut in cuts { track.add_key(cut) }
  written = css_moves(track, property)
  for frame in 0..=40 {
    played = property.shown(try replayed(written, frame))
    expect (played - property.shown(track.value_at(frame))).abs() <= 0.25
  }
}

test "splitting a preset gives just two CSS moves" {
  var track = track_of([(0, 0.0), (24, 400.0)], curve: each(Preset.all).curve)
  track.add_key(each(3, 8, 12, 20))
  expect css_moves(track, :x).size == 2
}

test "a fade that overshoots is one CSS move, since a browser stops at 100% too" {
  track = track_of([(0, 0.0), (24, 100.0)], curve: Preset.overshoot.curve)
  expect css_moves(track, :opacity).map(move => move.curve) == [Preset.overshoot.curve]
}

// What follows plays the copied table as a developer would. It reads only the text, and shares no
// arithmetic with the editor.

// CSS's cubic-bezier(), from the polynomial that defines it.
fn bezier(handles: [F64], time: F64) -> F64 {
  var at = 0.5, step = 0.25
  for _ in 0..52 {
    at += if cubic(handles[0], handles[2], at) < time { step } else { -step }
    step /= 2.0
  }

  cubic(handles[1], handles[3], at)
}

fn cubic(first: F64, second: F64, at: F64) -> F64 {
  rest = 1.0 - at
  3.0 * rest * rest * at * first + 3.0 * rest * at * at * second + at * at * at
}

// `start` and `end` are in frames.
data Copied {
  layer: Text,
  property: Text,
  from: F64,
  to: F64,
  start: F64,
  end: F64,
  handles: List<F64>,
}

fn read_row(cells: [Text]) -> Copied? {
  [layer, property, from, to, delay, duration, easing] = cells else return none
  unit = if property == "X" or property == "Y" { "px" } else { "%" }
  numbers = if easing == "linear" {
    "0, 0, 1, 1"
  } else {
    try (try easing.strip_prefix("cubic-bezier(")).strip_suffix(")")
  }

  Copied {
    layer,
    property,
    from: try (try from.strip_suffix(unit)).to_float(),
    to: try (try to.strip_suffix(unit)).to_float(),
    start: try frame_at(try delay.to_int()),
    end: try frame_at((try delay.to_int()) + (try duration.to_int())),
    handles: numbers.split(',').list().filter_map(number => number.trim().to_float()),
  }
}

// Returns none unless the time is a frame's, to the nearest millisecond.
fn frame_at(time: Int) -> F64? {
  frame = (F64(time) * 0.06).round()
  if (frame / 0.06).is_near(F64(time), 0.5) { frame } else { none }
}

fn play(moves: [Copied], frame: F64) -> F64? {
  row = moves.last_where(it => it.start < frame) else return moves.first()?.from
  if frame >= row.end { return row.to }
  value = row.from
    + (row.to - row.from) * bezier(row.handles, (frame - row.start) / (row.end - row.start))
  if row.property == "Opacity" { value.clamp(0.0, 100.0) } else { value }
}

// A spreadsheet's line as the Markdown has it, or none unless its From and To are bare numbers.
fn with_units(line: Str) -> List<Text>? {
  [layer, property, from, to, unit, delay, duration, easing] =
    line.split('\t').list() else return none
  if from.to_float() is none or to.to_float() is none { return none }
  [layer, property, from + unit, to + unit, delay, duration, easing]
}

// The scene's layers need different names.
fn expect_table_retraces(scene: Scene) {
  table = rows(scene)
  lines: List<List<Text>> = as_markdown(table)
    .lines()[2..]
    .map(line => line[2..line.size - 2].split_text(" | ").list().map(cell => cell))
  expect as_spreadsheet(table).lines()[1..].filter_map(line => with_units(line)) == lines
  copied = lines.filter_map(cells => read_row(cells))
  expect copied.size == lines.size

  for layer in scene.layers {
    for property in Property.all {
      origin = layer.look.origin.label.lower_ascii()
      from = if property == :scale and origin != "center" { " from {origin}" } else { "" }
      moves =
        copied.filter(row => row.layer == layer.name and row.property == property.label + from)
      expect every i in 1..moves.size { moves[i - 1].end <= moves[i].start }
      for frame in 0..=scene.length() {
        played = play(moves, F64(frame)) else layer.shown_at(property, 0).round_to(2)
        expect played.is_near(layer.shown_at(property, frame), 0.25)
      }
    }
  }
}

test "the copied table retraces each example" { expect_table_retraces(each(Example.all).scene()) }

test "the copied table retraces split moves that are stretched, retimed, staggered or regrouped" (
  sketches: [Sketch; 5],
  reworks: Reworks,
) {
  expect_table_retraces(reworked(scene_of(sketches, (_, _) => true), reworks))
}

test "the copied table retraces a paced scene" (
  sketches: [Sketch; 5],
  reworks: Reworks,
  timing: (Early, u8, Bool),
) {
  var scene = reworked(scene_of(sketches, (_, _) => true), reworks)

  // Each layer is paced alone, since a whole scene is nearly always refused a short duration.
  for layer in copy scene.layers {
    pace = Pace {
      cover: :branch(layer.id),
      start: timing.0,
      duration: timing.1,
      is_reversed: timing.2,
    }

    pace.apply(edit scene) catch _ {}
  }

  expect_table_retraces(scene)
}

test "the copied table retraces the longest and farthest moves, on any curve" (
  curve: Curve,
  cuts: [Frame; 3],
  property: Property,
) {
  var layer = box("card")
  layer.track(property) = track_of([(0, property.least), (last_frame, property.most)], curve: curve)
  for cut in cuts { layer.track(property).add_key(cut) }
  var scene = Scene()
  scene.add(layer)
  expect_table_retraces(scene)
}

test "the copied table has the bounce of an edited half, even one that ends where it began" {
  var x = split_overshoot()
  x.set_value(30, each<Amount>(401.0, 398.9, x.value_at(11), 800.0))
  x.add_key(each(0, 20))
  var scene = Scene()
  scene.add(Layer { ..box("card"), x })
  expect x.value_at(17) > 436.9
  expect_table_retraces(scene)
}

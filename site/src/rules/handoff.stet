// The motion as a developer needs it: delays, durations and CSS curves.
import fields
import extra/data_table/clipboard_text
import ./curve { Curve, Preset }
import ./layer { Layer, Property }
import ./move { Frame, Part, milliseconds }
import ./numbers { blend, short }
import ./scene { Scene }
import ./track { Track }

// How far a CSS move may stray from what the editor plays, in pixels or percentage points.
const tolerance = 0.25

// One move that CSS can play. Its numbers are already rounded as they'll be written.
pub data CssMove { start: Frame, end: Frame, from: F64, to: F64, curve: Curve }

// Lists a property's moves in order, and leaves out the stretches where it holds still.
pub fn css_moves(track: Track, property: Property) -> List<CssMove> {
  var found = List<CssMove>()
  for i in 1..track.keys.size {
    key = track.keys[i - 1]
    found.append(css_moves_of(key.part_until(track.keys[i]), key.frame, property))
  }

  found.filter(move => move.from != move.to)
}

// A part that no CSS curve follows is halved until one does. A single frame is always one move.
fn css_moves_of(part: Part, start: Frame, property: Property) -> List<CssMove> {
  frames = part.end - part.start
  values = List.filled_by(frames + 1, frame => property.shown(part.value_after(frame)))
  (from, to) = (values[0].round_to(2), values[frames].round_to(2))
  for places in [3, 5] {
    move = CssMove { start, end: start + frames, from, to, curve: part.curve().rounded(places) }
    if move.follows(values, property) { return [move] }
  }

  half = frames / 2
  css_moves_of(Part { ..part, end: part.start + half }, start, property)
    + css_moves_of(Part { ..part, start: part.start + half }, start + half, property)
}

fn CssMove.follows(self, values: [F64], property: Property) -> Bool {
  every frame in 1..@end - @start {
    played = blend(@from, @to, @curve.progress(F64(frame) / F64(@end - @start)))
    (property.shown(played) - values[frame]).abs() <= tolerance
  }
}

// A line of the table. `property` is how `animates` is written there. `delay` and `duration` are in
// milliseconds.
pub data Row {
  id: Text,
  layer: Text,
  animates: Property,
  property: Text,
  from: Text,
  to: Text,
  unit: Text,
  delay: Int,
  duration: Int,
  easing: Text,
}

pub Row is fields.Fields

// What the handoff calls each of the scene's layers. Those that share a name are told apart by
// their parents, or else by number.
pub fn titles(scene: Scene) -> List<Text> {
  claim result.size == scene.layers.size
  claim every later in 0..result.size {
    every earlier in 0..later { result[earlier] != result[later] }
  }

  names = scene.layers.map(layer => {
    is_shared = scene.layers.count(other => other.name == layer.name) > 1
    if is_shared { scene.describe(layer) } else { layer.name }
  })

  var found = List<Text>()
  for name in names {
    var title = if names.count(other => other == name) > 1 { "{name} (no. 1)" } else { name }
    var number = 1
    while found.has(title) {
      number += 1
      title = "{name} (no. {number})"
    }

    found.push(title)
  }

  found
}

// Every move in the scene, in the order in which they begin.
pub fn rows(scene: Scene) -> List<Row> {
  var found = List<Row>()
  for at, title in titles(scene) {
    layer = scene.layers[at]
    for property in Property.all {
      found.append(
        css_moves(layer.track(property), property).map(move => row_of(layer, title, property, move))
      )
    }
  }

  found.sorted_by(row => row.delay)
}

fn row_of(layer: Layer, title: Str, property: Property, move: CssMove) -> Row {
  origin = layer.look.origin
  Row {
    id: "{layer.id} {property.name} {move.start}",
    layer: title,
    animates: property,
    property: if property == :scale and origin != :center {
      "Scale from {origin.css}"
    } else {
      property.label
    },
    from: short(move.from),
    to: short(move.to),
    unit: property.unit,
    delay: milliseconds(move.start),
    // Both ends are rounded first, so that a move ends just when the next one begins.
    duration: milliseconds(move.end) - milliseconds(move.start),
    easing: move.curve.css(),
  }
}

pub fn as_markdown(table: [Row]) -> Text {
  headings: List<Text> = [
    "Layer", "Property", "From", "To", "Delay (ms)", "Duration (ms)", "Easing",
  ]
  var lines: List<List<Text>> = [headings, headings.map(_ => "---")]
  for row in table {
    (from, to) = (row.from + row.unit, row.to + row.unit)
    lines.push([row.layer, row.property, from, to, "{row.delay}", "{row.duration}", row.easing])
  }

  lines.map(cells => "| {cells.map(cell => escaped(cell)).join(" | ")} |").join("\n")
}

// Keeps a cell on one line, and stops Markdown from taking any of it for a tag or a mark.
fn escaped(cell: Str) -> Text {
  var text = ""
  for letter in cell.chars {
    if "\\`*_~[<&$|".contains("{letter}") { text.push('\\') }
    text.push_char(if letter is '\n' | '\r' { ' ' } else { letter })
  }

  text
}

// The unit has a column of its own, so that a spreadsheet takes From and To for numbers.
pub fn as_spreadsheet(table: [Row]) -> Text {
  var text = "Layer\tProperty\tFrom\tTo\tUnit\tDelay (ms)\tDuration (ms)\tEasing\r\n"
  for row in table {
    // Only the name can be a formula. Given a row with a minus or a %, `write` quotes every cell.
    name =
      clipboard_text.write([[row.layer]]).strip_suffix("\r\n") else panic("a row ends its line")
    text.add("{name}\t{row.property}\t{row.from}\t{row.to}\t{row.unit}")
    text.add("\t{row.delay}\t{row.duration}\t{row.easing}\r\n")
  }

  text
}

// The same moves as the handoff table has, written as CSS animations.
import ./handoff { CssMove, css_moves, titles }
import ./layer { Layer, Property }
import ./move { Frame, milliseconds }
import ./numbers { short }
import ./origin { Origin }
import ./scene { Scene }

// Where a developer puts each element before animating it. A close needs `start`.
pub table Layout | label: Str        | place: Str {
  end            | "Where it ends"   | "where it ends up"
  start          | "Where it starts" | "where it starts"
}

// One property's moves, played as one animation.
data Animation { name: Text, property: Property, layout: Layout, moves: List<CssMove> }
  where moves.size > 0

pub fn write(scene: Scene, layout: Layout = :end) -> Text {
  preface = "/* Lay each element out {layout.place}. Positions here are offsets from there. */"
  var blocks: List<Text> = [preface], taken = List<Text>()
  for at, title in titles(scene) {
    name = class_name(title, taken)
    layer = scene.layers[at]
    animations = animations_of(layer, name, layout)
    if animations.is_empty() { continue }

    // A class keeps only a title's ASCII letters and digits, which may not say whose it is.
    blocks.push(
      "/* {title.replace("*/", "* /")} */\n{class_rule(name, layer.look.origin, animations)}"
    )
    blocks.append(animations.map(animation => animation.keyframes()))
    taken.push(name)
  }

  blocks.join("\n\n")
}

fn class_name(layer_name: Str, taken: [Text]) -> Text {
  var spaced = ""
  for byte in layer_name.lower_ascii().bytes {
    spaced.push(if byte is 'a'..='z' | '0'..='9' { byte } else { ' ' })
  }

  var words: List<Text> = spaced.words().list().map(word => word)
  if words.first()?.bytes.first() is not some('a'..='z') { words.insert(0, "layer") }
  stem = words.join("-")

  // No stem has two hyphens together, so this can't take the class of a layer such as "Row 2".
  var name = stem, number = 1
  while taken.has(name) {
    number += 1
    name = "{stem}--{number}"
  }

  name
}

fn animations_of(layer: Layer, name: Str, layout: Layout) -> List<Animation> {
  Property.all.filter_map(property => {
    found = css_moves(layer.track(property), property)
    if found.is_empty() { return none }
    Animation { name: "{name}-{property.name}", property, layout, moves: found }
  })
}

fn class_rule(name: Str, origin: Origin, animations: [Animation]) -> Text {
  var lines: List<Text> = [
    "animation:\n    {animations.map(it => it.shorthand()).join(",\n    ")};",
  ]

  // X and Y both animate `translate`, so they have to be added together.
  if animations.count(it => it.property is :x | :y) == 2 {
    modes = animations.map(it => if it.property is :x | :y { "add" } else { "replace" })
    lines.push("animation-composition: {modes.join(", ")};")
  }

  if origin != :center and animations.any(it => it.property == :scale) {
    lines.push("transform-origin: {origin.css};")
  }

  block(".{name}", lines)
}

fn block(heading: Str, lines: [Text]) -> Text { "{heading} \{\n  {lines.join("\n  ")}\n}" }

fn Animation.start(self) -> Frame { @moves[0].start }
fn Animation.last(self) -> CssMove { @moves[@moves.size - 1] }

fn Animation.shorthand(self) -> Text {
  delay = milliseconds(@start())
  "{@name} {milliseconds(@last().end) - delay}ms {delay}ms both"
}

fn Animation.keyframes(self) -> Text {
  var lines = List<Text>()
  for i, move in @moves {
    easing = "animation-timing-function: {move.curve.css()};"
    lines.push("{@percent(move.start)}% \{ {@declaration(move.from)} {easing} }")
    if @moves.get(i + 1)?.start != move.end {
      lines.push("{@percent(move.end)}% \{ {@declaration(move.to)} }")
    }
  }

  block("@keyframes {@name}", lines)
}

fn Animation.percent(self, frame: Frame) -> Text {
  short(100.0 * F64(frame - @start()) / F64(@last().end - @start()), places: 3)
}

fn Animation.declaration(self, value: F64) -> Text {
  offset = value - (if @layout == :start { @moves[0].from } else { @last().to })
  match @property {
    :x => "translate: {short(offset)}px 0;"
    :y => "translate: 0 {short(offset)}px;"
    :scale | :opacity => "{@property.name}: {short(value / 100.0, places: 4)};"
  }
}

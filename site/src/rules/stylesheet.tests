import ./handoff { opening, rows, sliding }
import ./origin { menu }
import ./scene { Place, box }
import ./sketches { Pick }
import ./track { Track, track_of }

test "each animated property is one animation, with its holds" {
  expect write(opening())
    == "/* Lay each element out where it ends up. Positions here are offsets from there. */"
      + "\n\n"
      + [
        `/* My | card */`,
        `.my-card {`,
        `  animation:`,
        `    my-card-y 550ms 50ms both,`,
        `    my-card-opacity 16ms 17ms both;`,
        `}`,
        "",
        `@keyframes my-card-y {`,
        `  0% { translate: 0 7.5px; animation-timing-function: cubic-bezier(0.4, 0, 0.2, 1); }`,
        `  54.545% { translate: 0 -8.5px; }`,
        `  81.818% { translate: 0 -8.5px; animation-timing-function: cubic-bezier(0.4, 0, 0.2, 1); }`,
        `  100% { translate: 0 0px; }`,
        `}`,
        "",
        `@keyframes my-card-opacity {`,
        `  0% { opacity: 0; animation-timing-function: linear; }`,
        `  100% { opacity: 1; }`,
        `}`,
      ].join("\n")
}

test "positions can be offsets from where an element starts" {
  lines = write(opening(), layout: :start).lines().map(line => "{line}")
  expect lines[0]
    == "/* Lay each element out where it starts. Positions here are offsets from there. */"
  expect lines.filter_map(line => line.cut_text("translate: ").1?.cut(';').0)
    == ["0 0px", "0 -16px", "0 -16px", "0 -7.5px"]
  expect lines.has(`  100% { opacity: 1; }`)
}

test "moves across and down are added together" {
  var scene = Scene()
  slide = track_of([(0, 0.0), (6, 10.0)])
  scene.add(Layer { ..box("card"), x: slide, y: slide, scale: slide })
  expect write(scene).contains("animation-composition: add, add, replace;")
}

test "a layer that scales gets its origin, unless that's Center" {
  origin = each(Origin.all)
  rule = try write(menu(origin)).cut_text("both;\n").1?.cut('}').0
  words = origin.label.lower_ascii()
  expect rule == if origin == :center { "" } else { "  transform-origin: {words};\n" }
}

test "a layer with no Scale row is handed off the same, whatever its origin" {
  var scene = opening()
  scale = each(Track(80.0), track_of([(0, 80.0), (9, 80.0)]), track_of([(0, 80.0), (9, 80.001)]))
  scene.change_layer(1, layer => (layer.look.origin, layer.scale) = (:top_left, scale))
  expect write(scene) == write(opening()) and rows(scene) == rows(opening())
}

const clashing_names: List<Text> = ["Row", "row", "Row 2", "Row, in Row", "Row (no. 1)", "行", "列"]

type Clashing = Int where 0 <= it <= 6

test "each moving layer has a name of its own, in the table and above its CSS" (
  layers: [(Clashing, Pick); 5],
) {
  var scene = Scene()
  for i, (name, inside) in layers {
    var layer = sliding(clashing_names[name])
    layer.x = try layer.x.shifted(layer.x.frames(), 6 * i)
    scene.add(layer, Place { parent: if inside <= i { inside } else { none } })
  }

  (table, lines) = (rows(scene), write(scene).lines().map(line => "{line}"))
  expect Set.of(table.map(row => row.layer)).size == 5
  expect Set.of(lines.filter(line => line.starts_with("."))).size == 5
  for i, row in table {
    expect row.layer.starts_with(clashing_names[layers[i].0])
    at = try lines.find("/* {row.layer} */")
    expect lines[at + 3].ends_with("100ms {row.delay}ms both;")
    expect (lines[at + 1] == ".row-2 \{") == (row.layer == "Row 2")
  }
}

test "a name can't end its comment" {
  var scene = Scene()
  scene.add(sliding("a **/ b"))
  expect write(scene).contains("/* a ** / b */\n.a-b \{")
}

test class_name {
  "Row 1", []              => "row-1"
  "Row", ["row", "row--2"] => "row--3"
  "2nd } body", []         => "layer-2nd-body"
  "行", []                 => "layer"
}

import ./handoff { opening }
import ./scene { box }
import ./track { track_of }

test "each animated property is one animation, with its holds" {
  expect write(opening())
    == preface
      + "\n\n"
      + [
        `.my-card {`,
        `  animation:`,
        `    my-card-y 550ms 50ms both,`,
        `    my-card-opacity 16ms 17ms both;`,
        `}`,
        "",
        `@keyframes my-card-y {`,
        `  0% { translate: 0 7.5px; animation-timing-function: cubic-bezier(0.4, 0, 0.2, 1); }`,
        `  54.545% { translate: 0 -8.5px; }`,
        `  81.818% { translate: 0 -8.5px; animation-timing-function: cubic-bezier(0.4, 0, 0.2, 1); }`,
        `  100% { translate: 0 0px; }`,
        `}`,
        "",
        `@keyframes my-card-opacity {`,
        `  0% { opacity: 0; animation-timing-function: linear; }`,
        `  100% { opacity: 1; }`,
        `}`,
      ].join("\n")
}

test "moves across and down are added together" {
  var scene = Scene()
  slide = track_of([(0, 0.0), (6, 10.0)])
  scene.add(Layer { ..box("card"), x: slide, y: slide, scale: slide })
  expect write(scene).contains("animation-composition: add, add, replace;")
}

test class_name {
  "Row 1", []             => "row-1"
  "Row", ["row", "row-2"] => "row-3"
  "2nd } body", []        => "layer-2nd-body"
  "行", []                => "layer"
}

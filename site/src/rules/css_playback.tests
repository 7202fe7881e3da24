// Plays the exported CSS in Chromium. These only run with `stet test --scripts`.
import ./curve { Curve }
import ./examples { Example }
import ./layer { Layer, Property }
import ./move { Frame, last_frame }
import ./scene { Scene, box }
import ./sketches { Reworks, Sketch, reworked, scene_of }
import ./stylesheet
import ./track { track_of }

data Range { low: F64, high: F64 }

port CssPlayer {
  // For each time, the values that an element's X and Y offsets, scale and opacity pass through
  // within `slack` of it. Times are in milliseconds.
  play(css: Str, class_name: Str, times: [F64], slack: F64) -> List<List<Range>>
}

with CssPlayer = process("../../../test/drivers/css_player")

// Times are rounded to whole milliseconds, so a frame's value may come half of one early or late.
fn expect_css_retraces(scene: Scene) {
  css = stylesheet.write(scene)
  times = List.filled_by(scene.length() + 1, frame => F64(frame) * 1000.0 / 60.0)
  for layer in scene.layers.filter(it => it.is_animated()) {
    played = CssPlayer.play(css, layer.name.lower_ascii().replace(" ", "-"), times, 0.5)
    for property in Property.all {
      ranges = played.map(reading => reading[Int(property)])

      // The developer supplies where an element ends up, and any value that never changes.
      is_still = ranges.all(it => it == Range { low: 100.0, high: 100.0 })
      final = layer.shown_at(property, last_frame)
      base = if property is :x | :y { final } else if is_still { final - 100.0 } else { 0.0 }
      for frame in 0..=scene.length() {
        wanted = layer.shown_at(property, frame) - base
        expect wanted.clamp(ranges[frame].low, ranges[frame].high).is_near(wanted, 0.25)
      }
    }
  }
}

test "the CSS plays each example as the editor does" {
  expect_css_retraces(each(Example.all).scene())
}

test "the CSS plays split moves that are stretched, retimed, staggered or regrouped" (
  sketches: [Sketch; 5],
  reworks: Reworks,
) {
  set_time_limit(120s)
  expect_css_retraces(reworked(scene_of(sketches, (_, _) => true), reworks))
}

test "the CSS plays the longest and farthest moves, on any curve" (curve: Curve, cuts: [Frame; 3]) {
  set_time_limit(120s)
  var layer = box("card")
  for property in Property.all {
    layer.track(property) =
      track_of([(0, property.least), (last_frame, property.most)], curve: curve)
    for cut in cuts { layer.track(property).add_key(cut) }
  }

  var scene = Scene()
  scene.add(layer)
  expect_css_retraces(scene)
}

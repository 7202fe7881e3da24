import ./scene { box }
import ./track { track_of }

pub fn opening() -> Scene {
  var scene = Scene()
  y = track_of([(3, 116.0), (21, 100.0), (30, 100.0), (36, 108.5)], curve: Preset.standard.curve)
  scene.add(Layer { ..box("My | card"), y, opacity: track_of([(1, 0.0), (2, 100.0)]) })
  scene.add(box("Still"))
  scene
}

test "the table lists each move by when it begins, and no holds" {
  expect as_markdown(rows(opening())).lines() == [
    "| Layer | Property | From | To | Delay (ms) | Duration (ms) | Easing |",
    "| --- | --- | --- | --- | --- | --- | --- |",
    `| My \| card | Opacity | 0% | 100% | 17 | 16 | linear |`,
    `| My \| card | Y | 116px | 100px | 50 | 300 | cubic-bezier(0.4, 0, 0.2, 1) |`,
    `| My \| card | Y | 100px | 108.5px | 500 | 100 | cubic-bezier(0.4, 0, 0.2, 1) |`,
  ]
  expect as_spreadsheet(rows(opening())).lines()[1]
    == "My | card\tOpacity\t0%\t100%\t17\t16\tlinear"
}

// Plays the steps as a browser would, from the numbers as they're written.
fn replayed(written: [Step], frame: Frame) -> F64? {
  step = written.last_where(it => it.start <= frame) else return written.first()?.from
  curve = try Curve.read(step.curve.numbers())
  share = curve.progress(F64(frame - step.start) / F64(step.end - step.start))
  step.from + (step.to - step.from) * share
}

type Early = Int where 0 <= it <= 40

test "the steps retrace a move, however it's split" (
  curve: Curve,
  cuts: List<Early>,
  property: Property,
) {
  var track =
    track_of([(0, 0.0), (40, if property == :opacity { 100.0 } else { 700.0 })], curve: curve)
  for cut in cuts { track.add_key(cut) }
  written = steps(track, property)
  for frame in 0..=40 {
    played = property.shown(try replayed(written, frame))
    expect (played - property.shown(track.value_at(frame))).abs() <= 0.25
  }
}

test "splitting a preset gives just two steps" {
  var track = track_of([(0, 0.0), (24, 400.0)], curve: each(Preset.all).curve)
  track.add_key(each(3, 8, 12, 20))
  expect steps(track, :x).size == 2
}

test "a fade that overshoots is one step, since a browser stops at 100% too" {
  track = track_of([(0, 0.0), (24, 100.0)], curve: Preset.overshoot.curve)
  expect steps(track, :opacity).map(step => step.curve) == [Preset.overshoot.curve]
}

// Making a motion quicker, slower, later or backward.
import ./cover { Cover }
import ./handoff { titles }
import ./layer { Id, Layer, Property }
import ./lists { Rank, ranks }
import ./move { Frame, frames_per_second }
import ./scene { Refusal, Scene }
import ./warp { Misfit, Warp }

const no_keyframes = Refusal { reason: "There are no keyframes to pace." }

const too_late = Refusal {
  reason: "A keyframe would pass ten seconds, the longest that a scene lasts.",
}

// `duration` is in frames. It's not used if all the covered keyframes are on one.
pub data Pace { cover: Cover, start: Frame, duration: u32, is_reversed: Bool = false }

// Reads the dialog's fields, which are in milliseconds.
pub fn Pace.read(
  scene: Scene,
  cover: Cover,
  start: Str,
  duration: Str,
  is_reversed: Bool = false,
) -> Pace {
  (first, last) = cover.span(cover.layers(scene)) else fail no_keyframes
  delay = frames_in("Start", start)
  length = if first == last { 0.0 } else { frames_in("Duration", duration).round() }
  if delay < 0.0 { fail Refusal { reason: "Start can't be negative." } }
  if first < last and length < 1.0 {
    fail Refusal { reason: "Duration comes to less than a frame, which is 17 ms." }
  }

  Pace {
    cover,
    start: Frame.of(delay.round().to_int_clamped()) else fail too_late,
    duration: u32.of(length.to_int_clamped()) else fail too_late,
    is_reversed,
  }
}

fn frames_in(field: Str, typed: Str) -> F64 {
  time = typed.trim().to_float()
    else fail Refusal { reason: "{field} has to be a number of milliseconds." }
  time * F64(frames_per_second) / 1000.0
}

pub fn Pace.apply(self, edit scene: Scene) {
  layers = @cover.layers(scene)
  (first, last) = @cover.span(layers) else fail no_keyframes
  ranked = ranks(scene, layers, @cover.properties())
  var changed = scene
  for layer in layers {
    rank = ranked.get(layer.id) else Rank {}
    warp = Warp { first, last, start: @start, duration: @duration, is_reversed: @is_reversed, rank }
    for property in @cover.properties() {
      track = warp.apply(layer.track(property)) catch misfit {
        fail refusal(misfit, scene, layer.id, property)
      }

      changed.change_layer(layer.id, it => it.track(property) = track)
    }
  }

  scene = changed
}

// When one layer's covered keyframes begin and end.
pub data Stint { layer: Id, start: Frame, end: Frame }

// This paces a copy, so the preview can't differ from what Apply does.
pub fn Pace.stints(self, take scene: Scene) -> List<Stint> {
  @apply(edit scene)
  @cover.layers(scene).filter_map(layer => {
    (start, end) = try @cover.span([layer])
    Stint { layer: layer.id, start, end }
  })
}

fn refusal(misfit: Misfit, scene: Scene, id: Id, property: Property) -> Refusal {
  if misfit == :too_late { return too_late }
  title = titles(scene)[scene.position(id) else panic("a covered layer is in the scene")]
  Refusal { reason: "{title} would have two {property.label} keyframes on the same frame." }
}

// Making a motion quicker, slower, later or backward.
import ./cover { Cover }
import ./handoff { titles }
import ./layer { Id, Layer, Property }
import ./lists { delays }
import ./move { Frame, frames_per_second }
import ./scene { Refusal, Scene }
import ./warp { Delay, Misfit, Warp }

const no_keyframes = Refusal { reason: "There are no keyframes to pace." }

const too_late = Refusal {
  reason: "A keyframe would pass ten seconds, the longest that a scene lasts.",
}

// `duration` is in frames. It's not used if all the covered keyframes are on one.
pub data Pace { cover: Cover, start: Frame, duration: u32, is_reversed: Bool = false }

// Reads the dialog's fields, which are in milliseconds.
pub fn Pace.read(
  scene: Scene,
  cover: Cover,
  start: Str,
  duration: Str,
  is_reversed: Bool = false,
) -> Pace {
  (first, last) = cover.span(cover.layers(scene)) else fail no_keyframes
  start_frame = frames_in("Start", start)
  frame_count = if first == last { 0.0 } else { frames_in("Duration", duration).round() }
  if start_frame < 0.0 { fail Refusal { reason: "Start can't be negative." } }
  if first < last and frame_count < 1.0 {
    fail Refusal { reason: "Duration comes to less than a frame, which is 17 ms." }
  }

  Pace {
    cover,
    start: Frame.of(start_frame.round().to_int_clamped()) else fail too_late,
    duration: u32.of(frame_count.to_int_clamped()) else fail too_late,
    is_reversed,
  }
}

fn frames_in(field: Str, typed: Str) -> F64 {
  time = typed.trim().to_float()
    else fail Refusal { reason: "{field} has to be a number of milliseconds." }
  time * F64(frames_per_second) / 1000.0
}

fn Pace.warp(self, span: (Frame, Frame), delay: Delay? = none) -> Warp {
  Warp {
    first: span.0,
    last: span.1,
    start: @start,
    duration: @duration,
    is_reversed: @is_reversed,
    delay: delay else Delay {},
  }
}

spec fn Pace.warp_for(self, scene: Scene, id: Id) -> Warp? {
  opaque

  layers = @cover.layers(scene)
  span = try @cover.span(layers)
  @warp(span, delay: delays(scene, layers, @cover.properties(), @warp(span)).get(id))
}

spec fn Pace.fits(self, scene: Scene, layer: Layer) -> Bool {
  @warp_for(scene, layer.id) is some(warp) and all_fit(warp, layer, @cover.properties())
}

spec fn Pace.has_paced(self, scene: Scene, was: Layer, now: Layer) -> Bool {
  @warp_for(scene, was.id) is some(warp) and is_paced(warp, was, now, @cover.properties())
}

pub fn Pace.apply(self, edit scene: Scene) {
  claim if fails { identical(scene, old scene) }
  claim succeeds
    == (@cover.span(@cover.layers(old scene)) is not none and every layer in old scene.layers {
      if @cover.reaches(old scene, layer.id) { @fits(old scene, layer) }
    })

  // No ordinary keyframe is lost or changes its value, and what isn't covered isn't touched.
  claim scene.is_like(old scene)
  claim every i, layer in old scene.layers {
    if succeeds and @cover.reaches(old scene, layer.id) {
      @has_paced(old scene, layer, scene.layers[i])
    } else {
      identical(scene.layers[i], layer)
    }
  }

  (layers, properties) = (@cover.layers(scene), @cover.properties())
  span = @cover.span(layers) else fail no_keyframes
  delayed = delays(scene, layers, properties, @warp(span))
  var changed = scene
  for at, layer in layers {
    invariant changed.is_like(scene)
    invariant every i, was in scene.layers {
      if any done in 0..at { layers[done].id == was.id } {
        @fits(scene, was) and @has_paced(scene, was, changed.layers[i])
      } else {
        identical(changed.layers[i], was)
      }
    }

    warp = @warp(span, delay: delayed.get(layer.id))
    prove identical(@warp_for(scene, layer.id), some(warp))
    paced = paced_layer(scene, layer, properties, warp)
    changed.change_layer(layer.id, it => it = paced)
  }

  scene = changed
}

spec fn all_fit(warp: Warp, layer: Layer, properties: [Property]) -> Bool {
  every property in properties { warp.fits(layer.track(property)) }
}

// Whether these properties have been paced, and the others are as they were.
spec fn is_paced(warp: Warp, was: Layer, now: Layer, properties: [Property]) -> Bool {
  every it: Property {
    if properties.has(it) {
      warp.carries(was.track(it), now.track(it))
    } else {
      identical(now.track(it), was.track(it))
    }
  }
}

fn paced_layer(scene: Scene, layer: Layer, properties: [Property], warp: Warp) -> Layer {
  claim succeeds == all_fit(warp, layer, properties)
  claim if succeeds {
    result.is_like(layer) and is_paced(warp, layer, result, properties)
  }

  var paced = copy layer
  for at, property in properties {
    invariant all_fit(warp, layer, properties[..at])
    invariant paced.is_like(layer) and is_paced(warp, layer, paced, properties[..at])

    paced.track(property) = warp.apply(layer.track(property)) catch misfit {
      fail refusal(misfit, scene, layer.id, property)
    }
  }

  paced
}

// When one layer's covered keyframes begin and end.
pub data Stint { layer: Id, start: Frame, end: Frame }

// This paces a copy, so the preview can't differ from what Apply does.
pub fn Pace.stints(self, take scene: Scene) -> List<Stint> {
  @apply(edit scene)
  @cover.layers(scene).filter_map(layer => {
    (start, end) = try @cover.span([layer])
    Stint { layer: layer.id, start, end }
  })
}

fn refusal(misfit: Misfit, scene: Scene, id: Id, property: Property) -> Refusal {
  if misfit == :too_late { return too_late }
  title = titles(scene)[scene.position(id) else panic("a covered layer is in the scene")]
  Refusal { reason: "{title} would have two {property.label} keyframes on the same frame." }
}

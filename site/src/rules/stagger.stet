// Spreading one layer's move across the list that it's in.
import ./layer { Id, Layer, Look, Property }
import ./move { Amount, Conversion, Frame, Shift, last_frame }
import ./numbers { within }
import ./origin { Origin }
import ./pose { least_percent }
import ./scene { Refusal, Scene, gone, stage_height }
import ./track { Track }

pub type Gap = Int where 0 <= it <= 20

pub table Order | label: Str {
  forward       | "First to last"
  backward      | "Last to first"
  outward       | "From the middle"
}

// Which end of the move is an item's own place in the list. That's where it is on `frame`.
pub table Rest | label: Str             | frame: Frame {
  arriving     | "End where they are"   | last_frame
  leaving      | "Start where they are" | 0
}

// `model` is the layer whose move is copied to its siblings.
pub data Stagger { model: Id, gap: Gap = 3, order: Order = :forward, rest: Rest = :arriving }

// When one item of the list begins and ends its move.
pub data Cue { item: Layer, start: Int, end: Int }

// Whether a layer is the model or one of its siblings.
spec fn Stagger.lists(self, scene: Scene, id: Id) -> Bool {
  scene.parent(id) == scene.parent(@model)
}

pub fn Stagger.cues(self, scene: Scene) -> List<Cue> {
  // If there's a move to spread, each sibling has one cue, in the list's order.
  claim every cue in result {
    identical(scene.layer(cue.item.id), some(cue.item)) and @lists(scene, cue.item.id)
  }

  claim if scene.layer(@model) is some(model) and model.is_animated() {
    every layer in scene.layers {
      if @lists(scene, layer.id) {
        any cue in result { cue.item.id == layer.id }
      }
    }
  }

  claim every later in 0..result.size {
    every earlier in 0..later {
      scene.is_behind(result[earlier].item.id, result[later].item.id)
    }
  }

  // Each item begins one gap from its neighbor.
  claim every i in 1..result.size {
    result[i].start - result[i - 1].start == match @order {
      :forward => @gap
      :backward => -@gap
      :outward => if 2 * i > result.size { @gap } else if 2 * i < result.size { -@gap } else { 0 }
    }
  }

  model = scene.layer(@model) else return []
  frames = model.key_frames()
  length = (frames.last() else return []) - frames[0]
  items = scene.children(scene.parent(@model))

  // The list begins when its earliest item does, so staggering it again doesn't make it drift.
  start = items.flat_map(item => model.animated().flat_map(it => item.track(it).frames())).min()

  List.filled_by(items.size, i => {
    delay = (start else frames[0]) + @gap * @order.turn(i, items.size)
    Cue { item: items[i], start: delay, end: delay + length }
  })
}

// How much later than the model's an item's keyframes are.
spec fn Cue.delay(self, model: Layer) -> Int { @start - (model.key_frames().first() else 0) }

// Whether a track has all of the model's keyframes and no others, in the item's place and at its
// cue.
spec fn Stagger.is_cued(self, track: Track, cue: Cue, model: Layer, property: Property) -> Bool {
  source = model.track(property)
  track.keys.size == source.keys.size and every key in source.keys {
    key.converted(@conversion(cue.item, model, property)) is some(placed)
      and track.has_copy(placed, key.frame + cue.delay(model))
  }
}

// Whether an item's move would stay on the timeline, with numbers that can be kept.
spec fn Stagger.fits(self, cue: Cue, model: Layer, property: Property) -> Bool {
  source = model.track(property)
  source.can_convert(@conversion(cue.item, model, property))
    and every key in source.keys { 0 <= key.frame + cue.delay(model) <= last_frame }
}

// Replaces each item's keyframes for the properties that the model animates, and no others. A Scale
// move brings its origin along.
pub fn Stagger.apply(self, edit scene: Scene) {
  claim if fails { identical(scene, old scene) }
  claim succeeds
    == ((old scene).layer(@model) is some(model) and every cue in @cues(old scene) {
      every property in model.animated() { @fits(cue, model, property) }
    })

  // Each item gets the whole move, when the preview said that it would.
  claim if succeeds and (old scene).layer(@model) is some(model) {
    every cue in @cues(old scene) { @has_moves(scene, cue, model, model.animated()) }
  }

  // With a Scale move, each item that rests at 100% takes the model's origin. No other layer does.
  claim if succeeds and (old scene).layer(@model) is some(model) {
    every i, layer in old scene.layers {
      scene.layers[i].look.origin
        == if @lists(old scene, layer.id) { @origin_for(layer, model) } else { layer.look.origin }
    }
  }

  // Other layers and other properties are left alone.
  claim @spares_the_rest(old scene, scene)

  model = scene.layer(@model) else fail gone
  (cues, properties, scales) = (@cues(scene), model.animated(), model.scale.moves())
  var changed = scene
  for at, cue in cues {
    invariant @spares_the_rest(scene, changed)
    invariant every done in cues[..at] { @has_moves(changed, done, model, properties) }
    invariant @has_origins(scene, changed, cues[..at], model)

    for count, property in properties {
      invariant @spares_the_rest(scene, changed)
      invariant every done in cues[..at] { @has_moves(changed, done, model, properties) }
      invariant @has_moves(changed, cue, model, properties[..count])
      invariant @has_origins(scene, changed, cues[..at], model)

      track = @track_for(cue, model, property)
        else fail Refusal { reason: "That wouldn't fit. A scene lasts at most ten seconds." }
      changed.change_layer(cue.item.id, item => item.track(property) = track)
    }

    if scales and @rests_at_full_size(cue.item) {
      changed.change_layer(cue.item.id, item => item.look.origin = model.look.origin)
    }
  }

  scene = changed
}

// At any other size, a new origin would move the item from its place. This allows for the rounding
// that comes of a new parent.
fn Stagger.rests_at_full_size(self, item: Layer) -> Bool {
  item.scale.value_at(@rest.frame).is_near(100.0, 1e-6)
}

spec fn Stagger.origin_for(self, item: Layer, model: Layer) -> Origin {
  is_full_size = (item.scale.value_at(@rest.frame) - 100.0).abs() <= 1e-6
  if model.scale.moves() and is_full_size { model.look.origin } else { item.look.origin }
}

// Whether these cues' items have the origins that they should, and every other layer has its own.
spec fn Stagger.has_origins(self, before: Scene, after: Scene, cues: [Cue], model: Layer) -> Bool {
  every i, layer in before.layers {
    is_cued = any cue in cues { cue.item.id == layer.id }
    after.layers[i].look.origin
      == if is_cued { @origin_for(layer, model) } else { layer.look.origin }
  }
}

spec fn Stagger.spares_the_rest(self, before: Scene, after: Scene) -> Bool {
  after.frames == before.frames
    and after.layers.size == before.layers.size
    and every i, layer in before.layers {
      now = after.layers[i]
      now.is_like(Layer { ..layer, look: Look { ..layer.look, origin: now.look.origin } })
        and now.depth == layer.depth
        and every property: Property {
          (@lists(before, layer.id)
              and before.layer(@model) is some(model)
              and model.track(property).is_animated())
            or identical(now.track(property), layer.track(property))
        }
    }
}

spec fn Stagger.has_moves(
  self,
  scene: Scene,
  cue: Cue,
  model: Layer,
  properties: [Property],
) -> Bool {
  scene.layer(cue.item.id) is some(item) and every property in properties {
    @fits(cue, model, property) and @is_cued(item.track(property), cue, model, property)
  }
}

fn Stagger.track_for(self, cue: Cue, model: Layer, property: Property) -> Track? {
  proved require model.track(property).is_animated()

  claim (result is not none) == @fits(cue, model, property)
  claim if result is some(track) { @is_cued(track, cue, model, property) }

  source = model.track(property)
  delay = try Shift.of(cue.start - try model.key_frames().first())
  (try source.converted(@conversion(cue.item, model, property))).shifted(source.frames(), delay)
}

fn Stagger.conversion(self, item: Layer, model: Layer, property: Property) -> Conversion {
  from = model.track(property).value_at(@rest.frame)
  to = item.track(property).value_at(@rest.frame)
  wanted = conversion_between(from, to, property)
  if property != :opacity { return wanted }

  // Past 100% a fade can't be seen, so the item rests fainter than it did rather than lose that
  // part.
  most = 100.0 / within(model.opacity.highest_stop(), least_percent, 100.0)
  Conversion { times: min(wanted.times, most) }
}

// A position moves by the same distance as the model's, and a scale or opacity by the same ratio.
fn conversion_between(from: Amount, to: Amount, property: Property) -> Conversion {
  // An item keeps its own place in the list, and isn't drawn onto the model's.
  claim if property is :x | :y {
    result.times == 1.0 and (from + result.plus - to).abs() <= 1e-6
  }

  // The limit of 1% is spelled out, so that a slip in `least_percent` can't excuse itself.
  claim if property is :scale | :opacity and from >= 1.0 and to >= 1.0 {
    result.plus == 0.0 and (from * result.times - to).abs() <= 1e-6
  }

  match property {
    :x | :y => Conversion { plus: to - from }
    :scale | :opacity => Conversion {
      times: if min(from, to) < least_percent { 1.0 } else { to / from },
    }
  }
}

// How many gaps an item waits.
fn Order.turn(self, index: Size, count: Size) -> Int {
  match self {
    :forward => index
    :backward => count - 1 - index
    :outward => (2 * index - (count - 1)).abs() / 2
  }
}

// The layers that have both a move and siblings to share it with.
pub fn models(scene: Scene) -> List<Layer> {
  scene.layers.filter(it => it.is_animated() and scene.children(scene.parent(it.id)).size > 1)
}

// Guesses which move is meant. It prefers one in something that looks like a list, and then the one
// that's nearest the selection.
pub fn suggest_model(scene: Scene, selected: Id?) -> Id? {
  near = scene.lineage(selected)
  models(scene)
    .min_by(layer => {
      lineage = scene.lineage(layer.id)
      (not has_twin(scene, layer), -lineage.count(id => near.has(id)), lineage.size)
    })?.id
}

// A list's items are usually of one kind and height. So are an app and its backdrop, but no list
// item fills the stage.
fn has_twin(scene: Scene, layer: Layer) -> Bool {
  siblings = scene.children(scene.parent(layer.id))
  F64(layer.look.height) < stage_height
    and siblings.count(it => it.kind == layer.kind and it.look.height == layer.look.height) > 1
}

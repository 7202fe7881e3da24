// Spreading one layer's move across the list that it's in.
import ./layer { Id, Layer, Property }
import ./move { Amount, Conversion, Frame, Shift, last_frame }
import ./scene { Refusal, Scene, gone, stage_height }
import ./track { Track }

pub type Gap = Int where 0 <= it <= 20

pub table Order | label: Str {
  forward       | "First to last"
  backward      | "Last to first"
  outward       | "From the middle"
}

// Which end of the move is an item's own place in the list. That's where it is on `frame`.
pub table Rest | label: Str             | frame: Frame {
  arriving     | "End where they are"   | last_frame
  leaving      | "Start where they are" | 0
}

// `model` is the layer whose move is copied to its siblings.
pub data Stagger { model: Id, gap: Gap = 3, order: Order = :forward, rest: Rest = :arriving }

// When one item of the list begins and ends its move.
pub data Cue { item: Layer, start: Int, end: Int }

// The list begins when its earliest item does, so staggering it again doesn't make it drift.
pub fn Stagger.cues(self, scene: Scene) -> List<Cue> {
  model = scene.layer(@model) else return []
  frames = model.key_frames()
  length = (frames.last() else return []) - frames[0]
  items = scene.children(scene.parent(@model))
  start = items.flat_map(item => model.animated().flat_map(it => item.track(it).frames())).min()

  List.filled_by(items.size, i => {
    delay = (start else frames[0]) + @gap * @order.turn(i, items.size)
    Cue { item: items[i], start: delay, end: delay + length }
  })
}

// Replaces each item's keyframes for the properties that the model animates, and no others.
pub fn Stagger.apply(self, edit scene: Scene) {
  claim if fails { identical(scene, old scene) }

  model = scene.layer(@model) else fail gone
  var changed = scene
  for cue in @cues(scene) {
    for property in model.animated() {
      track = @track_for(cue, model, property)
        else fail Refusal { reason: "That wouldn't fit. A scene lasts at most ten seconds." }
      changed.change_layer(cue.item.id, item => item.track(property) = track)
    }
  }

  scene = changed
}

// A position moves by the same distance as the model's, and a scale or opacity by the same ratio.
fn Stagger.track_for(self, cue: Cue, model: Layer, property: Property) -> Track? {
  source = model.track(property)
  from = source.value_at(@rest.frame)
  to = cue.item.track(property).value_at(@rest.frame)
  conversion = match property {
    :x | :y => Conversion { plus: to - from }
    :scale | :opacity => Conversion { times: if min(from, to) < 1.0 { 1.0 } else { to / from } }
  }

  delay = try Shift.of(cue.start - try model.key_frames().first())
  (try source.converted(conversion)).shifted(source.frames(), delay)
}

// How many gaps an item waits.
fn Order.turn(self, index: Size, count: Size) -> Int {
  match self {
    :forward => index
    :backward => count - 1 - index
    :outward => (2 * index - (count - 1)).abs() / 2
  }
}

// The layers that have both a move and siblings to share it with.
pub fn models(scene: Scene) -> List<Layer> {
  scene.layers.filter(it => it.is_animated() and scene.children(scene.parent(it.id)).size > 1)
}

// Guesses which move is meant. It prefers one in something that looks like a list, and then the one
// that's nearest the selection.
pub fn suggest_model(scene: Scene, selected: Id?) -> Id? {
  near = scene.lineage(selected)
  models(scene)
    .min_by(layer => {
      lineage = scene.lineage(layer.id)
      (not has_twin(scene, layer), -lineage.count(id => near.has(id)), lineage.size)
    })?.id
}

// A list's items are usually of one kind and height. So are an app and its backdrop, but no list
// item fills the stage.
fn has_twin(scene: Scene, layer: Layer) -> Bool {
  siblings = scene.children(scene.parent(layer.id))
  F64(layer.look.height) < stage_height
    and siblings.count(it => it.kind == layer.kind and it.look.height == layer.look.height) > 1
}

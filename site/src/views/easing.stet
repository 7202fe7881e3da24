// The inspector's section for easing curves.
import widgets/toasts
import ../rules/curve { Curve, Preset }
import ../rules/edited_moves { EditedMove, edited_moves, set_curve }
import ../rules/layer { Layer }
import ../state/document
import ../state/playback
import ../state/selection
import ./curve_graph { CurveGraph }
import ./fields { TextField }

const most_chips = 4

pub view Easing(layer: Layer) {
  live edited = edited_moves(document.scene, layer, selection.pins, playback.frame)

  fn choose(curve: Curve) {
    document.change(scene => set_curve(edit scene, @edited, curve))
  }

  fn enter(text: Str) {
    if Curve.read(text) is some(curve) { return choose(curve) }
    toasts.show("A curve is four numbers, and its first and third are from 0 to 1.", kind: :warning)
  }

  if @edited.first() is some(first) {
    curve = first.curve.rounded(3)
    <Chips edited={@edited}/>
    <CurveGraph
      curve={curve}
      time={F64(playback.frame - first.start.frame) / F64(first.end - first.start.frame)}
      on.bend={document.drag(scene => set_curve(edit scene, @edited, value))}
    />
    <div class="presets">
      for preset in Preset.all {
        <button
          class="small"
          aria-pressed={@edited.all(move => move.curve == preset.curve)}
          on.click={choose(preset.curve)}
        >
          {preset.label}
        </button>
      }
    </div>
    <label class="field">
      "Curve"
      <TextField
        shown={curve.numbers()}
        spellcheck="false"
        on.focus={playback.pause()}
        on.enter={enter(value)}
      />
    </label>
  } else {
    <p class="hint vacant">
      if layer.key_frames().size < 2 {
        "To make a move, press one of the diamonds above. Then go to another frame, and change that value."
      } else {
        "Put the playhead inside a move, or select a keyframe, to shape its curve."
      }
    </p>
  }
}

// Says which moves a change would apply to.
view Chips(edited: List<EditedMove>) {
  <div class="chips">
    for i, move in edited[..min(edited.size, most_chips)] key i {
      property = move.start.property
      <span class="tint-{property.name}">"{property.label} {move.start.frame}–{move.end}"</span>
    }
    if edited.size > most_chips {
      <span class="tint-all">"{edited.size - most_chips} more"</span>
    }
  </div>
}

// The fields for all that isn't animated.
import ../rules/layer { Layer, Look }
import ../rules/origin { Origin }
import ../state/document
import ./fields { FontSizeField, RadiusField, SideField, TextField }

pub view LookFields(layer: Layer) {
  fn restyle(change: fn(edit Look)) { document.change_layer(layer.id, it => change(edit it.look)) }

  look = layer.look

  <div class="fields">
    if layer.kind == :text {
      <label class="field whole">
        "Words"
        <TextField
          id="words"
          shown={look.words}
          placeholder={layer.name}
          maxlength="200"
          on.enter={restyle(it => it.words = value)}
        />
      </label>
      <label class="field">
        "Size"
        <FontSizeField shown={look.font_size} on.enter={restyle(it => it.font_size = value)}/>
      </label>
    }
    if layer.kind == :box {
      <label class="field">
        "Radius"
        <RadiusField shown={look.radius} on.enter={restyle(it => it.radius = value)}/>
      </label>
    }
    if layer.kind != :group {
      <label class="field">
        "Color" <input type="color" value={look.color} on.change={restyle(it => it.color = value)}/>
      </label>
    }
    <label class="field">
      "Width"
      <SideField shown={look.width} on.enter={restyle(it => it.width = value)}/>
    </label>
    <label class="field">
      "Height"
      <SideField shown={look.height} on.enter={restyle(it => it.height = value)}/>
    </label>
    <OriginField layer={layer}/>
    match layer.kind {
      :box => <Toggle
        label="Shadow"
        is_on={look.has_shadow}
        on.flip={restyle(it => it.has_shadow = value)}
      />
      :text => {
        <Toggle label="Bold" is_on={look.is_bold} on.flip={restyle(it => it.is_bold = value)}/>
        <Toggle
          label="Centered"
          is_on={look.is_centered}
          on.flip={restyle(it => it.is_centered = value)}
        />
      }
      :group => {}
    }
  </div>
}

// The arrow keys choose each origin that they pass, so those choices are one step to undo.
view OriginField(layer: Layer) {
  var is_stepping = false

  fn choose(origin: Origin) {
    if not @is_stepping {
      return document.change_layer(layer.id, it => it.look.origin = origin)
    }

    _ = document.try_out(scene => scene.change_layer(layer.id, it => it.look.origin = origin))
  }

  <label class="field whole">
    "Origin"
    <select
      value={layer.look.origin}
      on.keydown={@is_stepping = true}
      on.keyup={@is_stepping = false}
      on.pointerdown={@is_stepping = false}
      on.change={choose(value)}
      on.blur={document.end_trial()}
    >
      for origin in Origin.all { <option value={origin.name}>{origin.label}</option> }
    </select>
  </label>
}

// Space is a switch's only key, so it's kept from the shortcuts.
view Toggle(label: Str, is_on: Bool, on.flip: Bool) {
  <label>
    <input
      type="checkbox"
      role="switch"
      checked={is_on}
      on.change={on.flip(checked)}
      on.keydown.space={event.stop_propagation()}
    />
    {label}
  </label>
}

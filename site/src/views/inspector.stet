// The panel that edits the selected layer.
import ../rules/layer { Id, Layer, Property }
import ../state/arranging
import ../state/diamonds
import ../state/document
import ../state/playback
import ../state/selection
import ./easing { Easing }
import ./fields { DecimalField, TextField }
import ./look_fields { LookFields }

pub view Inspector() {
  <aside aria-label="Inspector">
    if selection.layer is some(layer) {
      <Details key={layer.id} layer={layer}/>
    } else {
      <Welcome/>
    }
  </aside>
}

view Details(layer: Layer) {
  <section class="identity">
    <label>
      "{layer.kind.label} name"
      <TextField shown={layer.name} maxlength="60" on.enter={arranging.rename(layer.id, value)}/>
    </label>
    <ParentField id={layer.id}/>
  </section>
  <section>
    <h2>"On frame {playback.frame}"</h2>
    <div class="properties">
      for property in Property.all { <PropertyField layer={layer} property={property}/> }
    </div>
  </section>
  <section><h2>"Easing"</h2><Easing layer={layer}/></section>
  <section><h2>"Look"</h2><LookFields layer={layer}/></section>
}

view ParentField(id: Id) {
  live parent = document.scene.parent(id)
  live choices = document.scene.layers.filter(it => not document.scene.lineage(it.id).has(id))

  // A new parent is worked out for one layer on one frame.
  task start_afresh {
    restart on playback.frame

    document.end_trial()
  }

  <label>
    "Parent"
    <select
      value={@parent}
      on.change={arranging.try_parent(id, value)}
      on.blur={document.end_trial()}
    >
      <option value="">"The stage"</option>
      for choice in @choices {
        <option value={choice.id}>{document.scene.describe(choice)}</option>
      }
    </select>
  </label>
}

view PropertyField(layer: Layer, property: Property) {
  live shown = layer.shown_at(property, playback.frame).round_to(1)
  live has_key = layer.track(property).has_key(playback.frame)

  <div class="field tint-{property.name}" class.animated={layer.track(property).is_animated()}>
    <label for="value-{property.name}">{property.label}</label>
    <DecimalField
      id="value-{property.name}"
      shown={@shown}
      on.focus={playback.pause()}
      on.enter={diamonds.enter_value(layer.id, property, value)}
    />
    <span class="unit">{property.unit}</span>
    <button
      class="plain diamond"
      aria-label="{property.label} keyframe"
      aria-pressed={@has_key}
      data-tip={if @has_key { "Remove this keyframe" } else { "Add a keyframe here" }}
      on.click={diamonds.press(layer.id, property)}
    ></button>
  </div>
}

view Welcome() {
  <section>
    <h2>"Nothing selected"</h2>
    <ol>
      <li><strong>"Draw"</strong>" boxes and labels, or click one on the stage."</li>
      <li>
        <strong>"Pin"</strong>" a value with its diamond, then go to another frame and change it."
      </li>
      <li><strong>"Stagger"</strong>" one item's move across its whole list."</li>
      <li><strong>"Hand off"</strong>" the delays, durations and curves."</li>
    </ol>
  </section>
}

import widgets/dialog { Dialog }
import ../rules/layer { Id }
import ../rules/move { milliseconds }
import ../rules/stagger { Cue, Order, Rest, Stagger, models, suggest_model }
import ../state/document
import ../state/playback
import ../state/selection
import ./bars { Bar, Bars }

pub view StaggerDialog(on.close) {
  <Dialog class="stagger" aria-label="Stagger a list" on.close={on.close()}>
    <h2>"Stagger a list"</h2>
    if suggest_model(document.scene, selection.id) is some(model) {
      <Settings suggested={model} on.close={on.close()}/>
    } else {
      <p>
        "Put two or more layers in one parent, and give one of them keyframes. Stagger then spreads that move across them all."
      </p>
      <footer><button on.click={on.close()}>"Close"</button></footer>
    }
  </Dialog>
}

view Settings(suggested: Id, on.close) {
  var stagger = Stagger { model: suggested }
  live cues = @stagger.cues(document.scene)
  live properties = document.scene.layer(@stagger.model)?.animated() else []

  fn apply() {
    if not document.change(scene => @stagger.apply(edit scene)) { return }
    playback.go_to(0)
    playback.toggle()
    on.close()
  }

  <form on.submit={apply()}>
    <label>
      "Move to spread"
      <select value={edit @stagger.model}>
        for layer in models(document.scene) {
          <option value={layer.id}>{document.scene.describe(layer)}</option>
        }
      </select>
    </label>
    <label>
      "Gap: {milliseconds(@stagger.gap)} ms ({@stagger.gap.with_noun("frame", "frames")})"
      <input type="range" aria-label="Gap" min="0" max="20" value={edit @stagger.gap}/>
    </label>
    <div class="pair">
      <label>
        "Order"
        <select value={edit @stagger.order}>
          for order in Order.all { <option value={order.name}>{order.label}</option> }
        </select>
      </label>
      <label>
        "Items"
        <select value={edit @stagger.rest}>
          for rest in Rest.all { <option value={rest.name}>{rest.label}</option> }
        </select>
      </label>
    </div>
    <Bars aria-label="When each item begins" bars={@cues.map(bar_for)}/>
    <p class="hint">
      "This replaces their keyframes for {@properties.map(it => it.label).join(", ")}."
    </p>
    <footer>
      <button type="button" on.click={on.close()}>"Cancel"</button>
      <button class="primary">"Stagger {@cues.size} layers"</button>
    </footer>
  </form>
}

fn bar_for(cue: Cue) -> Bar {
  caption = "{milliseconds(cue.start)} ms"
  Bar { id: cue.item.id, name: cue.item.name, start: cue.start, end: cue.end, caption }
}

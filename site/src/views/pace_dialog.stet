import widgets/dialog { Dialog }
import ../rules/cover { Cover, choices }
import ../rules/handoff { titles }
import ../rules/move { milliseconds }
import ../rules/pace { Pace, Stint }
import ../rules/scene { Scene }
import ../state/document
import ../state/selection
import ./bars { Bar, Bars }

// What Apply would do.
type Outcome = paced(Pace, List<Stint>) | refused(reason: Text)

pub view PaceDialog(on.close) {
  var covers = choices(selection.layer)
  var chosen: Size = 0
  var is_reversed = false

  <Dialog class="pace" aria-label="Pace" on.close={on.close()}>
    <h2>"Pace a motion"</h2>
    <label>
      "Covers"
      <select value={edit @chosen}>
        for i, (label, _) in @covers key i { <option value={i}>{label}</option> }
      </select>
    </label>

    // A new key starts the fields afresh, from the new cover's span.
    <Settings
      key={@chosen}
      cover={@covers[@chosen].1}
      is_reversed={edit @is_reversed}
      on.close={on.close()}
    />
  </Dialog>
}

view Settings(cover: Cover, edit is_reversed: Bool, on.close) {
  live span = cover.span(cover.layers(document.scene)) else (0, 0)
  var start = "{milliseconds(@span.0)}"
  var duration = "{between(@span.0, @span.1)}"
  live outcome = foresee(document.scene, cover, @start, @duration, @is_reversed)

  fn apply() {
    :paced(pace, _) = @outcome else return
    if document.change(scene => pace.apply(edit scene)) { on.close() }
  }

  <form on.submit={apply()}>
    <div class="pair">
      <label>
        "Start (ms)"
        <input aria-label="Start" inputmode="numeric" value={edit @start}/>
      </label>
      <label>
        "Duration (ms)"
        <input
          aria-label="Duration"
          inputmode="numeric"
          disabled={@span.0 == @span.1}
          value={edit @duration}
        />
      </label>
    </div>
    <label><input type="checkbox" checked={edit @is_reversed}/>"Reverse"</label>
    match @outcome {
      :paced(_, stints) => <Preview stints={stints}/>
      :refused(reason) => <p class="alert warning" role="alert">{reason}</p>
    }
    <footer>
      <button type="button" on.click={on.close()}>"Cancel"</button>
      <button class="primary" disabled={@outcome is :refused(_)}>"Apply"</button>
    </footer>
  </form>
}

fn foresee(scene: Scene, cover: Cover, start: Str, duration: Str, is_reversed: Bool) -> Outcome {
  {
    pace = Pace.read(scene, cover, start, duration, is_reversed: is_reversed)
    Outcome.paced(pace, pace.stints(scene))
  } catch refusal {
    :refused(refusal.reason)
  }
}

view Preview(stints: List<Stint>) {
  live names = titles(document.scene)
  live first = stints.map(stint => stint.start).min() else 0
  live last = stints.map(stint => stint.end).max() else 0
  live bars = stints.filter_map(stint => Bar {
    id: stint.layer,
    name: @names[try document.scene.position(stint.layer)],
    start: stint.start,
    end: stint.end,
    caption: "{milliseconds(stint.start)}–{milliseconds(stint.end)} ms",
  })

  <Bars aria-label="When each layer would begin and end" bars={@bars}/>
  <p role="status">"Total: {between(@first, @last)} ms"</p>
}

// Both ends are rounded first, as they are in the handoff table.
fn between(first: Int, last: Int) -> Int { milliseconds(last) - milliseconds(first) }

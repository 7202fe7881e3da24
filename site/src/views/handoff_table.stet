// What's handed to developers.
import browser
import icons { Icon }
import extra/code_view
import extra/data_table { column }
import widgets/toasts
import ../rules/handoff
import ../rules/stylesheet { Layout }
import ../state/document

pub view HandoffTable() {
  live rows = handoff.rows(document.scene)
  live end = @rows.map(row => row.delay + row.duration).max() else 0
  live columns = [
    column("layer", "Layer"),
    column("property", "Property"),
    column("from", "From", sortable: false, numeric: true),
    column("to", "To", sortable: false, numeric: true),
    column("delay", "Delay", numeric: true),
    column("duration", "Duration", numeric: true),
    column("easing", "Easing", sortable: false),
  ]
  live table = data_table.table(@rows, row => row.id, @columns, is_paged: false)

  if @rows.is_empty() {
    <NothingYet/>
    return
  }

  <div class="handoff">
    <header>
      <p>"{@rows.size.with_noun("move", "moves")} in {@end} ms"</p>
      <CopyButton
        label="Copy as Markdown"
        on.click={await copy_out(handoff.as_markdown(@table.matching_rows()))}
      />
      <CopyButton
        label="Copy for a spreadsheet"
        on.click={await copy_out(handoff.as_spreadsheet(@table.matching_rows()))}
      />
    </header>
    <data_table.Table class="moves" table={@table} label="Moves" cards={false}>
      view cell(row, field) {
        match field {
          "property" => <span class="property tint-{row.animates.name}">{row.property}</span>
          "from" => "{row.from}{row.unit}"
          "to" => "{row.to}{row.unit}"
          "delay" => "{row.delay} ms"
          "duration" => "{row.duration} ms"
          "easing" => <span class="curve">{row.easing}</span>
          else => "{@table.cell_text(row, field)}"
        }
      }
    </data_table.Table>
  </div>
}

// This is outside the view, so that it outlasts a look at another tab.
var layout = Layout.end

pub view Stylesheet() {
  if handoff.rows(document.scene).is_empty() {
    <NothingYet/>
  } else {
    <div class="source">
      <header>
        <span id="layout" class="muted">"Lay each element out"</span>
        <div class="segmented" role="group" aria-labelledby="layout">
          for choice in Layout.all {
            <button class="small" aria-pressed={choice == @layout} on.click={@layout = choice}>
              {choice.label}
            </button>
          }
        </div>
      </header>
      <code_view.Code text={stylesheet.write(document.scene, layout: @layout)} title="motion.css"/>
    </div>
  }
}

view NothingYet() {
  <p class="empty">"Nothing moves yet. Give a layer two keyframes with different values."</p>
}

view CopyButton(label: Str, ...button) {
  <button class="small" ...><Icon name={icons.clipboard_copy}/>{label}</button>
}

fn copy_out(text: Text) {
  if await Clipboard.write(text) {
    toasts.show("The table is on your clipboard.", kind: :success)
  } else {
    toasts.show("This browser wouldn't copy the table.", kind: :error)
  }
}

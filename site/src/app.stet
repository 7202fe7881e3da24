import extra/panes { Pane, Panes }
import widgets/toasts
import widgets/tooltips
import ./state/commands
import ./views/layer_tree { LayerTree }
import ./views/stage { Stage }
import ./views/toolbar { Toolbar }
import ./views/transport { Transport }

const upper_panes = [
  Pane { label: "Layers pane", size: 236, least: 200 },
  Pane { label: "Stage pane", least: 280 },
]

view Page() {
  <div class="app dark" on.keydown={commands.press(event)}>
    <Toolbar/>
    <main>
      <Panes panes={upper_panes}>
        view pane(index) {
          if index == 0 { <LayerTree/> } else { <Stage/> }
        }
      </Panes>
    </main>
    <Transport/>
    <toasts.ToastList/>
    <tooltips.Tooltips/>
  </div>
}

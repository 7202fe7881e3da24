// Arranges the panels.
import extra/panes { Pane, Panes }
import ./dock { Dock }
import ./inspector { Inspector }
import ./layer_tree { LayerTree }
import ./stage { Stage }

const columns = [
  Pane { label: "Editor pane", least: 520 },
  Pane { label: "Inspector pane", size: 304, least: 304 },
]

const rows = [
  Pane { label: "Upper pane", least: 160 },
  Pane { label: "Timing pane", size: 324, least: 140 },
]

const upper = [
  Pane { label: "Layers pane", size: 236, least: 200 },
  Pane { label: "Stage pane", least: 280 },
]

pub view Workspace() {
  <Panes panes={columns}>
    view pane(index) {
      if index == 0 { <Editor/> } else { <Inspector/> }
    }
  </Panes>
}

view Editor() {
  <Panes panes={rows} is_stacked>
    view pane(index) {
      if index == 0 { <Upper/> } else { <Dock/> }
    }
  </Panes>
}

view Upper() {
  <Panes panes={upper}>
    view pane(index) {
      if index == 0 { <LayerTree/> } else { <Stage/> }
    }
  </Panes>
}

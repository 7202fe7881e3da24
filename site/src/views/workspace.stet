// Arranges the panels.
import extra/panes { Pane, Panes }
import widgets/tabs
import ../state/entries
import ./dock { Dock }
import ./inspector { Inspector }
import ./layer_tree { LayerTree }
import ./stage { Stage }

const columns = [
  Pane { label: "Editor pane", least: 520 },
  Pane { label: "Inspector pane", size: 304, least: 304 },
]

const rows = [
  Pane { label: "Upper pane", least: 160 },
  Pane { label: "Timing pane", size: 324, least: 140 },
]

const upper = [
  Pane { label: "Layers pane", size: 236, least: 200 },
  Pane { label: "Stage pane", least: 280 },
]

// The panes need about this much room, and a smaller window shows one panel at a time.
const roomy = "(width >= 860px) and (height >= 520px)"

pub view Workspace() {
  var has_room = Window.matches_media(roomy)

  task follow_window {
    loop {
      await Window.wait_for(["resize"])
      if @has_room != Window.matches_media(roomy) { await entries.finish() }
      @has_room = Window.matches_media(roomy)
    }
  }

  if @has_room { <SideBySide/> } else { <Compact/> }
}

table Panel | label: Str {
  timing    | "Timing"
  inspector | "Inspector"
  layers    | "Layers"
}

view Compact() {
  var shown = Panel.timing

  <div class="compact">
    <Stage/>
    <div class="panels">
      <tabs.Panel id="panels" class="panel">
        match @shown {
          :timing => <Dock/>
          :inspector => <Inspector/>
          :layers => <LayerTree/>
        }
      </tabs.Panel>
      <tabs.Tabs
        id="panels"
        class="switcher"
        aria-label="Panels"
        items={Panel.all}
        selected={@shown}
        on.select={@shown = value}
      >
        view label(panel) { {panel.label} }
      </tabs.Tabs>
    </div>
  </div>
}

view SideBySide() {
  <Panes panes={columns}>
    view pane(index) {
      if index == 0 { <Editor/> } else { <Inspector/> }
    }
  </Panes>
}

view Editor() {
  <Panes panes={rows} is_stacked>
    view pane(index) {
      if index == 0 { <Upper/> } else { <Dock/> }
    }
  </Panes>
}

view Upper() {
  <Panes panes={upper}>
    view pane(index) {
      if index == 0 { <LayerTree/> } else { <Stage/> }
    }
  </Panes>
}

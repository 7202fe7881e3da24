// The panel below the stage.
import widgets/tabs
import ../state/commands { DockTab }
import ./handoff_table { HandoffTable, Stylesheet }
import ./timeline { Timeline }
import ./transport { Transport }

pub view Dock() {
  <section class="dock" aria-label="Timing">
    <header>
      <Transport/>
      <tabs.Tabs
        id="dock"
        aria-label="Views of the timing"
        items={DockTab.all}
        selected={commands.dock_tab}
        on.select={commands.show_tab(value)}
      >
        view label(tab) { {tab.label} }
      </tabs.Tabs>
    </header>
    <tabs.Panel id="dock" class="panel">
      match commands.dock_tab {
        :timeline => <Timeline/>
        :table => <HandoffTable/>
        :css => <Stylesheet/>
      }
    </tabs.Panel>
  </section>
}

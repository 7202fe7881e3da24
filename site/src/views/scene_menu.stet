import icons { Icon }
import widgets/menus { Menu, MenuItem }
import ../rules/examples { Example }
import ../rules/scene { Scene }
import ../state/scene_files

pub view SceneMenu() {
  // A new key replaces the file field, so that the same file can be chosen again.
  var files_chosen = 0

  <Menu class="ghost">
    view label() { "Scene" <Icon name={icons.chevron_down}/> }
    <MenuItem on.click={scene_files.start_from(Scene())}>"New, empty scene"</MenuItem>
    <MenuItem on.click={Window.click_match("#scene-file", 0)}>"Open a file…"</MenuItem>
    <MenuItem on.click={scene_files.download()}>"Save as a file"</MenuItem>
    <hr/>
    for example in Example.all {
      <MenuItem on.click={scene_files.start_from(example.scene())}>
        "Example: {example.label}"
      </MenuItem>
    }
  </Menu>
  <input
    type="file"
    id="scene-file"
    class="sr-only"
    tabindex="-1"
    aria-label="Scene file"
    accept=".json"
    key={@files_chosen}
    on.change={
      for file in event.files { scene_files.open(file) }
      @files_chosen += 1
    }
  />
}

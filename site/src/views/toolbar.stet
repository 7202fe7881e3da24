import icons
import ./command_button { CommandButton }

pub view Toolbar() {
  <header>
    <h1><img src="/icon.svg" alt=""/><span class="wide-only">"Motion Keyframer"</span></h1>
    <div class="cluster last">
      <CommandButton command={:undo} icon={icons.undo_2}/>
      <CommandButton command={:redo} icon={icons.redo_2}/>
    </div>
  </header>
}

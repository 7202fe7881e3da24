import icons
import ../state/commands
import ../state/pointing
import ./command_button { CommandButton }
import ./scene_menu { SceneMenu }

pub view Toolbar() {
  <header>
    <h1><img src="/icon.svg" alt=""/><span class="wide-only">"Motion Keyframer"</span></h1>
    <Tools/>
    <div class="cluster">
      <CommandButton command={:stagger} icon={icons.chart_no_axes_gantt} shows_label/>
      <CommandButton command={:pace} icon={icons.gauge} shows_label/>
    </div>
    <div class="cluster last">
      <CommandButton command={:undo} icon={icons.undo_2}/>
      <CommandButton command={:redo} icon={icons.redo_2}/>
      <CommandButton class="wide-only" command={:help} icon={icons.circle_question_mark}/>
      <SceneMenu/>
      <button class="primary wide-only" on.click={commands.run(:hand_off)}>"Hand off"</button>
    </div>
  </header>
}

view Tools() {
  <div class="cluster tools" role="group" aria-label="Tools">
    <CommandButton
      command={:select_tool}
      icon={icons.mouse_pointer_2}
      shows_label
      aria-pressed={pointing.tool is none}
    />
    <CommandButton
      command={:box_tool}
      icon={icons.square}
      shows_label
      aria-pressed={pointing.tool == :box}
    />
    <CommandButton
      command={:label_tool}
      icon={icons.case_sensitive}
      shows_label
      aria-pressed={pointing.tool == :text}
    />
  </div>
}

import icons { Icon }
import ../state/commands { Command }

// A button that shows only an icon. Its tooltip has the command's name and keys.
pub view CommandButton(command: Command, icon: icons.Drawing, ...button) {
  <button
    class="ghost icon"
    aria-label={command.label}
    data-tip={command.label}
    data-tip-keys={spelled(command.keys)}
    disabled={not commands.can_run(command)}
    on.click={commands.run(command)}
    ...
  >
    <Icon name={icon}/>
  </button>
}

fn spelled(keys: Str) -> Text? {
  if keys.is_empty() { return none }
  names = keys.replace("mod", "ctrl/⌘").split('+').list()
  names.map(name => name[..1].upper_ascii() + name[1..]).join("+")
}

expect spelled("mod+shift+g") == "Ctrl/⌘+Shift+G"

import icons { Icon }
import ../state/commands { Command }

// Its tooltip has the command's name and keys.
pub view CommandButton(
  command: Command,
  icon: icons.Drawing,
  shows_label: Bool = false,
  ...button,
) {
  <button
    class="ghost"
    class.icon={not shows_label}
    aria-label={command.label}
    data-tip={command.label}
    data-tip-keys={spelled(command.keys)}
    disabled={not commands.can_run(command)}
    on.click={commands.run(command)}
    ...
  >
    <Icon name={icon}/>
    if shows_label { <span class="wide-only">{command.label}</span> }
  </button>
}

fn spelled(keys: Str) -> Text? {
  if keys.is_empty() { return none }
  names = keys.replace("mod", "ctrl/⌘").split('+').list()
  names.map(name => name[..1].upper_ascii() + name[1..]).join("+")
}

expect spelled("mod+shift+g") == "Ctrl/⌘+Shift+G"

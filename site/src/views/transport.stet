import icons { Icon }
import ../rules/move { milliseconds }
import ../state/document
import ../state/playback { Speed }
import ./command_button { CommandButton }
import ./fields { FrameCountField, FrameField }

pub view Transport() {
  <div class="transport">
    <CommandButton command={:previous_key} icon={icons.skip_back}/>
    <button
      class="primary icon play"
      aria-label={if playback.is_playing { "Pause" } else { "Play" }}
      on.click={playback.toggle()}
    >
      <Icon name={if playback.is_playing { icons.pause } else { icons.play }}/>
    </button>
    <CommandButton command={:next_key} icon={icons.skip_forward}/>
    <span class="clock wide-only" role="timer">"{milliseconds(playback.frame)} ms"</span>
    <span class="counter">
      "Frame"
      <FrameField
        aria-label="Frame"
        shown={playback.frame}
        on.focus={playback.pause()}
        on.enter={playback.go_to(value)}
      />
      "of"
      <FrameCountField
        aria-label="Length in frames"
        shown={document.length}
        on.enter={document.change(scene => scene.set_length(value))}
      />
    </span>
    <div class="segmented" role="group" aria-label="Speed">
      for speed in Speed.all {
        <button
          class="small"
          aria-pressed={speed == playback.speed}
          on.click={playback.set_speed(speed)}
        >
          {speed.label}
        </button>
      }
    </div>
    <CommandButton command={:ghosts} icon={icons.ghost} aria-pressed={playback.wants_ghosts}/>
    <CommandButton command={:add_keys} icon={icons.diamond_plus}/>
  </div>
}

// The playhead, and what moves it.
import ../rules/move { Frame, frames_per_second }
import ./document

pub table Speed | label: Str | rate: F64 {
  full          | "1×"       | 1.0
  half          | "½×"       | 0.5
  quarter       | "¼×"       | 0.25
}

// The page opens partway through its example, where there are ghosts to see.
pub const opening_frame = 18

// The last frame is held for a moment before each repeat, so that the result can be taken in.
const hold_seconds = 0.5

var wanted_frame: Frame = opening_frame
pub var is_playing = false
pub var speed = Speed.full
pub var wants_ghosts = true

pub live frame: Frame = min(@wanted_frame, document.length)
pub live shows_ghosts = @wants_ghosts and not @is_playing

pub fn go_to(frame: Int) {
  pause()
  @wanted_frame = frame.clamp(0, document.length)
}

pub fn pause() { @is_playing = false }

pub fn toggle() {
  if not @is_playing and @frame == document.length { @wanted_frame = 0 }
  @is_playing = not @is_playing
}

pub fn set_speed(chosen: Speed) { @speed = chosen }

pub fn toggle_ghosts() { @wants_ghosts = not @wants_ghosts }

task play {
  run while @is_playing

  var position = F64(@frame)
  var last_time = await Window.next_frame()
  loop {
    now = await Window.next_frame()
    rate = F64(frames_per_second) * @speed.rate

    // A hidden tab gets no frames, so the gap is limited.
    position += rate * min(now - last_time, 100.0) / 1000.0
    last_time = now
    if position > F64(document.length) + rate * hold_seconds { position = 0.0 }
    @wanted_frame = position.round().to_int_clamped(0, document.length)
  }
}

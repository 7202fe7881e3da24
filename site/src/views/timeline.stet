import ../rules/lanes { lanes, ticks }
import ../rules/move { Frame, milliseconds }
import ../state/document
import ../state/playback
import ../state/presses { press_tracker }
import ../state/selection
import ./lane_row { LaneRow }
import ./pressable { Pressable }

pub view Timeline() {
  live shown = lanes(document.scene, selection.id)

  task reveal_selected {
    restart on selection.id

    id = selection.id else return
    await next_draw()
    Window.scroll_into_view("lane-{id}-opacity")
    Window.scroll_into_view("lane-{id}-all")
  }

  <div class="timeline">
    <div class="sheet">
      <Ruler/>
      for lane in @shown key (lane.layer.id, lane.property?.name else "") { <LaneRow lane={lane}/> }
      if @shown.is_empty() { <p class="hint">"Select a layer to give it keyframes."</p> }
      <div class="guides">
        for frame in ticks(document.length) {
          <div class="guide" style.left="{percent(frame)}%"></div>
        }
        <div class="playhead" style.left="{percent(playback.frame)}%"></div>
      </div>
    </div>
  </div>
}

view Ruler() {
  live tracker = press_tracker(:ruler)

  <div class="heading">
    <span class="hint">"Milliseconds"</span>
    <Pressable
      class="ruler"
      role="slider"
      tabindex="0"
      aria-label="Playhead"
      aria-valuemax={document.length}
      aria-valuenow={playback.frame}
      tracker={@tracker}
      on.press={playback.go_to(frame_under(value))}
      on.drag={playback.go_to(frame_under(value.latest))}
    >
      for frame in ticks(document.length) {
        <span
          class="tick"
          class.covered={percent(frame - playback.frame).abs() < 5.0}
          style.left="{percent(frame)}%"
        >
          {milliseconds(frame)}
        </span>
      }
      <div class="thumb" style.left="{percent(playback.frame)}%">
        {milliseconds(playback.frame)}
      </div>
    </Pressable>
  </div>
}

// How much of the timeline's width this many frames take.
pub fn percent(frames: Int) -> F64 { 100.0 * F64(frames) / F64(document.length) }

// The handler's element has to be as wide as the timeline.
pub fn frame_under(event: PointerEvent) -> Frame {
  (event.x / max(event.width, 1.0) * F64(document.length)).round()
    .to_int_clamped(0, document.length)
}

import ../rules/lanes { lanes, ticks }
import ../rules/move { Frame, milliseconds }
import ../state/document
import ../state/fingers
import ../state/playback
import ../state/selection
import ./lane_row { LaneRow }

pub view Timeline() {
  live shown = lanes(document.scene, selection.id)

  task reveal_selected {
    restart on selection.id

    id = selection.id else return
    await next_draw()
    Window.scroll_into_view("lane-{id}-opacity")
    Window.scroll_into_view("lane-{id}-all")
  }

  <div class="timeline">
    <div class="sheet">
      <Ruler/>
      for lane in @shown key (lane.layer.id, lane.property?.name else "") { <LaneRow lane={lane}/> }
      if @shown.is_empty() { <p class="hint">"Select a layer to give it keyframes."</p> }
      <div class="guides">
        for frame in ticks(document.length) {
          <div class="guide" style.left="{percent(frame)}%"></div>
        }
        <div class="playhead" style.left="{percent(playback.frame)}%"></div>
      </div>
    </div>
  </div>
}

view Ruler() {
  var is_scrubbing = false

  fn press(event: PointerEvent) {
    fingers.land(event)
    @is_scrubbing = event.button == 0
    scrub(event)
  }

  fn scrub(event: PointerEvent) {
    if @is_scrubbing { playback.go_to(frame_under(event)) }
  }

  fn release(event: PointerEvent) {
    fingers.lift(event)
    @is_scrubbing = false
  }

  <div class="heading">
    <span class="hint">"Milliseconds"</span>
    <div
      class="ruler"
      role="slider"
      tabindex="0"
      aria-label="Playhead"
      aria-valuemax={document.length}
      aria-valuenow={playback.frame}
      on.pointerdown={press(event)}
      on.pointermove={if fingers.moves(event) { scrub(event) }}
      on.pointerup={release(event)}
      on.pointercancel={release(event)}
    >
      for frame in ticks(document.length) {
        <span
          class="tick"
          class.covered={percent(frame - playback.frame).abs() < 5.0}
          style.left="{percent(frame)}%"
        >
          {milliseconds(frame)}
        </span>
      }
      <div class="thumb" style.left="{percent(playback.frame)}%">
        {milliseconds(playback.frame)}
      </div>
    </div>
  </div>
}

// How much of the timeline's width this many frames take.
pub fn percent(frames: Int) -> F64 { 100.0 * F64(frames) / F64(document.length) }

// The handler's element has to be as wide as the timeline.
pub fn frame_under(event: PointerEvent) -> Frame {
  (event.x / max(event.width, 1.0) * F64(document.length)).round()
    .to_int_clamped(0, document.length)
}

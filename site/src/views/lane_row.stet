// One row of the timeline.
import extra/gestures
import ../rules/lanes { Lane, graph }
import ../rules/move { Frame }
import ../rules/numbers { short }
import ../state/document
import ../state/keyframing
import ../state/playback
import ../state/presses { Press }
import ../state/retiming
import ../state/selection
import ./pressable { Pressable }
import ./timeline { frame_under, percent }

// Half the width of a keyframe's button, in pixels.
const key_reach = 8.0

pub view LaneRow(lane: Lane) {
  <div
    id="lane-{lane.layer.id}-{lane.property?.name else "all"}"
    class="lane tint-{lane.property?.name else "all"}"
    class.selected={lane.layer.id == selection.id}
  >
    <Heading lane={lane}/>
    <Keyframes lane={lane}/>
  </div>
}

view Keyframes(lane: Lane) {
  var taps = gestures.Taps()

  fn release(press: Press) {
    was_click = retiming.release(lane, press, frame_under(press.latest))
    if was_click and @taps.is_double(press.latest) and lane.property is some(property) {
      keyframing.add_keys(lane.layer.id, [property], playback.frame)
    }
  }

  <Pressable
    class="track"
    data-lane={lane.name()}
    tracker={retiming.tracker}
    on.press={retiming.begin(lane, target_at(lane, value))}
    on.drag={retiming.drag(value, frame_under(value.latest))}
    on.release={release(value)}
  >
    for i, (start, end) in lane.bars() key i {
      <div class="bar" style.left="{percent(start)}%" style.width="{percent(end - start)}%"></div>
    }
    if lane.property is some(property) {
      <svg viewBox="0 0 {document.length} 100" preserveAspectRatio="none" aria-hidden="true">
        <polyline points={graph(lane.layer.track(property))}/>
      </svg>
    }
    for i, frame in lane.frames() key i { <Diamond lane={lane} frame={frame}/> }
  </Pressable>
}

// This goes by position, and not by the element that was pressed. A press can end an entry that
// adds a keyframe, and then that element stands for another one.
fn target_at(lane: Lane, event: PointerEvent) -> retiming.Target {
  frame_width = max(event.width, 1.0) / F64(document.length)
  pointed = event.x / frame_width
  if lane.frames().min_by(frame => (F64(frame) - pointed).abs()) is some(nearest) {
    if (F64(nearest) - pointed).abs() * frame_width <= key_reach { return :keyframe(nearest) }
  }

  (start, end) =
    lane.bars().first_where(bar => F64(bar.0) < pointed < F64(bar.1)) else return :nothing
  :bar(start, end)
}

view Diamond(lane: Lane, frame: Frame) {
  live pins = lane.pins(frame, frame)

  <button
    class="plain key"
    aria-label="{lane.name()} keyframe on frame {frame}"
    aria-pressed={selection.has_all(@pins)}
    style.left="{percent(frame)}%"
    // The lane deals with a pointer's clicks, which leaves those from the keyboard.
    on.click={if event.click_count == 0 { retiming.choose(@pins, frame) }}
  ></button>
}

view Heading(lane: Lane) {
  if lane.property is some(property) {
    <div class="property">
      <span>{property.label}</span>
      <span class="value wide-only">
        "{short(lane.layer.shown_at(property, playback.frame), places: 1)}{property.unit}"
      </span>
    </div>
  } else {
    <button
      class="plain layer"
      aria-label="Select {lane.layer.name}"
      on.click={selection.select(lane.layer.id)}
    >
      {lane.layer.name}
    </button>
  }
}

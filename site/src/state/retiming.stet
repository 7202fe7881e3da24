// Pressing and dragging in the timeline's lanes.
import ../rules/lanes { Lane }
import ../rules/move { Frame }
import ../rules/retime { Pin }
import ./document
import ./playback
import ./presses { Press, press_tracker }
import ./selection

pub type Target = keyframe(Frame) | bar(Frame, Frame) | nothing

// All the lanes share one press.
pub live tracker = press_tracker(:lane)

// What the latest press landed on, and the keyframes that dragging it would move.
var target = Target.nothing
var carried: List<Pin> = []

pub fn begin(lane: Lane, pressed: Target) {
  @target = pressed
  @carried = match pressed {
    :keyframe(frame) if selection.has_all(lane.pins(frame, frame)) => selection.pins
    :keyframe(frame) => lane.pins(frame, frame)
    :bar(start, end) => lane.pins(start, end)
    :nothing => List<Pin>()
  }

  document.begin_drag()
}

pub fn drag(press: Press, pointed: Frame) {
  frames = @carried.map(pin => pin.frame)
  (some(first), some(last)) = (frames.min(), frames.max()) else return playback.go_to(pointed)
  distance = press.latest.client_x - press.landing.client_x
  wanted = distance / max(press.latest.width, 1.0) * F64(document.length)
  by = wanted.round().to_int_clamped(-first, document.length - last)
  document.drag(scene => selection.select_pins(retime.shift(edit scene, @carried, by)))
}

// Returns whether the press was a plain click.
pub fn release(lane: Lane, press: Press, pointed: Frame) -> Bool {
  document.finish_drag()
  if press.is_click { click(lane, press.latest.shift, pointed) }
  if press.latest.shift { return false }

  // The layer is only selected now, since that opens its lanes and so moves the rows.
  selection.select(lane.layer.id, pins: selection.pins)
  press.is_click
}

fn click(lane: Lane, adds: Bool, pointed: Frame) {
  match @target {
    :keyframe(frame) if adds => selection.toggle_pins(lane.pins(frame, frame))
    :keyframe(frame) => choose(lane.pins(frame, frame), frame)
    :bar(start, _) if lane.property is not none => choose(lane.pins(start, start), pointed)
    else => choose([], pointed)
  }
}

pub fn choose(pins: [Pin], frame: Frame) {
  selection.select_pins(pins)
  playback.go_to(frame)
}

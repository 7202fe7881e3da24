// Pressing and dragging in the timeline's lanes.
import ../rules/lanes { Lane }
import ../rules/move { Frame }
import ../rules/retime { Pin }
import ./document
import ./playback
import ./selection

pub type Target = keyframe(Frame) | bar(Frame, Frame) | nothing

// A mouse that strays by fewer pixels than this is still clicking. A finger's slack is in
// fingers.stet.
const slack = 3.0

data Press { target: Target, pins: List<Pin>, pointer: Int, x: F64, has_moved: Bool = false }

var held: Press? = none

pub fn press(lane: Lane, target: Target, event: PointerEvent) {
  if event.button != 0 { return }
  pins = match target {
    :keyframe(frame) if selection.has_all(lane.pins(frame, frame)) => selection.pins
    :keyframe(frame) => lane.pins(frame, frame)
    :bar(start, end) => lane.pins(start, end)
    :nothing => List<Pin>()
  }

  @held = Press { target, pins, pointer: event.id, x: event.client_x }
  document.begin_drag()
}

pub fn drag(event: PointerEvent, pointed: Frame) {
  pressed = press_of(event) else return
  distance = event.client_x - pressed.x
  if not event.touch and not pressed.has_moved and distance.abs() < slack { return }
  @held = Press { ..pressed, has_moved: true }

  frames = pressed.pins.map(pin => pin.frame)
  (some(first), some(last)) = (frames.min(), frames.max()) else return playback.go_to(pointed)
  wanted = distance / max(event.width, 1.0) * F64(document.length)
  by = wanted.round().to_int_clamped(-first, document.length - last)
  document.drag(scene => selection.select_pins(retime.shift(edit scene, pressed.pins, by)))
}

// Returns whether the press was a plain click.
pub fn release(lane: Lane, event: PointerEvent, pointed: Frame) -> Bool {
  pressed = press_of(event) else return false
  @held = none
  document.finish_drag()
  if not pressed.has_moved { click(lane, pressed.target, event.shift, pointed) }
  if event.shift { return false }

  // The layer is only selected now, since that opens its lanes and so moves the rows.
  selection.select(lane.layer.id, pins: selection.pins)
  not pressed.has_moved
}

pub fn cancel() {
  @held = none
  document.cancel_drag()
}

// A press is forgotten once its drag has been abandoned, as by Escape or Undo.
fn press_of(event: PointerEvent) -> Press? {
  if not document.is_dragging { @held = none }
  if @held?.pointer == event.id { @held } else { none }
}

fn click(lane: Lane, target: Target, adds: Bool, pointed: Frame) {
  match target {
    :keyframe(frame) if adds => selection.toggle_pins(lane.pins(frame, frame))
    :keyframe(frame) => choose(lane.pins(frame, frame), frame)
    :bar(start, _) if lane.property is not none => choose(lane.pins(start, start), pointed)
    else => choose([], pointed)
  }
}

pub fn choose(pins: [Pin], frame: Frame) {
  selection.select_pins(pins)
  playback.go_to(frame)
}

// Steadies a finger, so that a tap which slips is the same as a still one. Whatever can be dragged
// passes its pointer's events through here. A mouse's and a pen's come out as they went in.

// In the screen's pixels.
const slack = 10.0

// Where each finger landed, for as long as it stays within the slack.
var landings = Map<Int, PointerEvent>()

pub fn land(event: PointerEvent) {
  if event.touch { @landings[event.id] = event }
}

// Whether a move counts. Once one of a finger's has, they all do.
pub fn moves(event: PointerEvent) -> Bool {
  landing = @landings.get(event.id) else return true
  distance = (event.client_x - landing.client_x).hypot(event.client_y - landing.client_y)

  // The browser's positions aren't exact, and a slip of just the slack is within it.
  if distance.round_to(2) <= slack { return false }
  _ = @landings.swap_remove(event.id)
  true
}

// Ends a press, or one that the browser has canceled. A tap is let go where it landed.
pub fn lift(event: PointerEvent) -> ignorable PointerEvent {
  landing = @landings.swap_remove(event.id) else return event
  PointerEvent { ..landing, shift: event.shift, time_stamp: event.time_stamp, handle: event.handle }
}

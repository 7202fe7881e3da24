// Follows a press until it's let go, and tells a click from a drag. A press is a click unless its
// pointer leaves its slack, and from then on it's a drag, even if the pointer comes back.
import ../rules/staging { point_under }
import ./document

// What can be pressed. With `has_one_pointer`, a press belongs to the latest pointer to land, and
// is forgotten once its drag has been abandoned, as by Escape or Undo. Without it, any pointer on
// the surface may drag or let go. With `edits_scene`, a press is one of document.stet's drags.
pub table Surface | has_one_pointer: Bool | edits_scene: Bool {
  stage           | true                  | true
  lane            | true                  | true
  graph           | false                 | true
  ruler           | false                 | false
}

// A finger's slack is the same on every surface, and is in the screen's pixels.
const finger_slack = 10.0

fn is_within_finger_slack(landing: PointerEvent, event: PointerEvent) -> Bool {
  distance = (event.client_x - landing.client_x).hypot(event.client_y - landing.client_y)

  // The browser's positions aren't exact, and a slip of just the slack is within it.
  distance.round_to(2) <= finger_slack
}

// A mouse's slack, which is also a pen's, is in the stage's pixels on the stage. On a lane it's in
// the screen's, and counts only sideways.
const mouse_slack = 3.0

fn Surface.is_within_mouse_slack(self, landing: PointerEvent, event: PointerEvent) -> Bool {
  match self {
    :stage => point_under(landing).distance_to(point_under(event)) < mouse_slack
    :lane => (event.client_x - landing.client_x).abs() < mouse_slack
    :graph | :ruler => false
  }
}

// A press, as of its `latest` event.
pub data Press { landing: PointerEvent, latest: PointerEvent, is_click: Bool = true }

// Where each finger landed, for as long as it stays within its slack.
var still_fingers = Map<Int, PointerEvent>()

// The press on one surface. `Pressable` passes it the browser's events.
pub helper press_tracker(surface: Surface) {
  var held: Press? = none

  // Returns whether a press has begun.
  pub fn land(event: PointerEvent) -> Bool {
    if event.button != 0 {
      // Another button presses nothing, though it does end a scrub.
      if surface == :ruler { @held = none }
      return false
    }

    if event.touch { @still_fingers[event.id] = event }
    @held = Press { landing: event, latest: event }
    true
  }

  // Returns the press, if this move drags it.
  pub fn move(event: PointerEvent) -> Press? {
    if @still_fingers.get(event.id) is some(landing) {
      if is_within_finger_slack(landing, event) { return none }
      _ = @still_fingers.swap_remove(event.id)
    }

    press = try press_of(event)
    if press.is_click and not event.touch and surface.is_within_mouse_slack(press.landing, event) {
      return none
    }

    @held = Press { ..press, latest: event, is_click: false }
    @held
  }

  // Returns the press, if this lets go of it.
  pub fn lift(event: PointerEvent) -> Press? {
    latest = lifted(event)
    press = if surface.has_one_pointer {
      try press_of(event)
    } else {
      @held else Press { landing: latest, latest }
    }

    @held = none
    Press { ..press, latest }
  }

  // The browser has taken a pointer away, which ends the press whoever holds it.
  pub fn cancel(event: PointerEvent) {
    _ = @still_fingers.swap_remove(event.id)
    @held = none
    if surface.edits_scene { document.cancel_drag() }
  }

  // The press that this event's pointer has a say in.
  fn press_of(event: PointerEvent) -> Press? {
    if not surface.has_one_pointer { return @held }
    if not document.is_dragging { @held = none }
    if @held?.landing.id == event.id { @held } else { none }
  }
}

// A finger that stayed within its slack is let go where it landed.
fn lifted(event: PointerEvent) -> PointerEvent {
  landing = @still_fingers.swap_remove(event.id) else return event
  PointerEvent { ..landing, shift: event.shift, time_stamp: event.time_stamp, handle: event.handle }
}

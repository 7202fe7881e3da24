import ../state/presses { Press, press_tracker }

// An element that can be clicked or dragged. Its events' positions are from its top left corner.
pub view Pressable(
  tracker: press_tracker,
  children: view(),
  on.press: PointerEvent,
  on.drag: Press,
  on.release: Press,
  on.cancel,
  ...div,
) {
  <div
    on.pointerdown={if tracker.land(event) { on.press(event) }}
    on.pointermove={if tracker.move(event) is some(press) { on.drag(press) }}
    on.pointerup={if tracker.lift(event) is some(press) { on.release(press) }}
    on.pointercancel={
      tracker.cancel(event)
      on.cancel()
    }
    ...
  >
    children()
  </div>
}

// A graph of progress against time, with two handles to drag.
import ../rules/curve { Curve }
import ../rules/numbers { blend, short, within }
import ../rules/pose { Point }
import ../state/document
import ../state/playback
import ../state/presses { press_tracker }
import ./pressable { Pressable }

const width = 260.0
const height = 180.0
const padding = 20.0

// The range of progress that's in view.
data Scale { low: F64, high: F64 }

fn Scale.new(curve: Curve) -> Scale {
  Scale { low: min(-0.2, min(curve.y1, curve.y2)), high: max(1.2, max(curve.y1, curve.y2)) }
}

fn Scale.plot(self, time: F64, progress: F64) -> Point {
  Point {
    x: blend(padding, width - padding, time),
    y: blend(height - padding, padding, (progress - @low) / (@high - @low)),
  }
}

// The time and the progress that a handle has when it's dragged to this point.
fn Scale.unplot(self, point: Point) -> (F64, F64) {
  time = (point.x - padding) / (width - 2.0 * padding)
  progress = blend(@high, @low, (point.y - padding) / (height - 2.0 * padding))
  (time.round_to(2), within(progress, min(@low, -1.0), max(@high, 2.0)).round_to(2))
}

// The scale is kept from when the handle was grabbed, so that it stays under the pointer.
data Grab { is_first: Bool, scale: Scale }

// `time` is how far through the move the playhead is.
pub view CurveGraph(curve: Curve, time: F64, on.bend: Curve) {
  live tracker = press_tracker(:graph)
  var grab: Grab? = none
  live scale = @grab?.scale else Scale(curve)
  live first = @scale.plot(curve.x1, curve.y1)
  live second = @scale.plot(curve.x2, curve.y2)

  fn begin(event: PointerEvent) {
    playback.pause()
    document.begin_drag()
    point = point_of(event)
    @grab = Grab { is_first: point.distance_to(@first) < point.distance_to(@second), scale: @scale }
  }

  fn drag(event: PointerEvent) {
    is_first = @grab?.is_first else return
    (x, y) = @scale.unplot(point_of(event))
    on.bend(
      if is_first { Curve(x, y, curve.x2, curve.y2) } else { Curve(curve.x1, curve.y1, x, y) }
    )
  }

  fn release() {
    @grab = none
    document.finish_drag()
  }

  (start, end) = (@scale.plot(0.0, 0.0), @scale.plot(1.0, 1.0))

  <Pressable
    class="graph"
    tracker={@tracker}
    on.press={begin(value)}
    on.drag={drag(value.latest)}
    on.release={release()}
    on.cancel={@grab = none}
  >
    <svg
      id="curve"
      role="img"
      aria-label="Graph of the easing curve"
      viewBox="0 0 {width} {height}"
    >
      <rect x={start.x} y={end.y} width={end.x - start.x} height={start.y - end.y}/>
      <path class="arms" d="M{pair(start)} L{pair(@first)} M{pair(end)} L{pair(@second)}"/>
      <path class="line" d="M{pair(start)} C{pair(@first)} {pair(@second)} {pair(end)}"/>
      if 0.0 <= time <= 1.0 {
        now = @scale.plot(time, curve.progress(time))
        <line x1={now.x} x2={now.x} y1={start.y} y2={now.y}/>
        <circle class="now" cx={short(now.x)} cy={short(now.y)} r="4"/>
      }
      <circle class="grip" cx={@first.x} cy={@first.y} r="6"/>
      <circle class="grip" cx={@second.x} cy={@second.y} r="6"/>
    </svg>
  </Pressable>
}

fn pair(point: Point) -> Text { "{short(point.x)},{short(point.y)}" }

// The graph keeps its size, in the middle of its element.
fn point_of(event: PointerEvent) -> Point {
  Point { x: event.x - (event.width - width) / 2.0, y: event.y }
}

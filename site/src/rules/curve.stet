// Easing curves, which mean what CSS's cubic-bezier() does.
import json { Json }
import ./numbers { blend, short, within }

pub type Time = F64 where 0.0 <= it <= 1.0

// Progress below 0 winds up before a move, and progress above 1 overshoots its end.
pub type Progress = F64 where -9.0 <= it <= 10.0

pub data Curve { x1: Time, y1: Progress, x2: Time, y2: Progress }
pub Curve is Json

pub table Preset | label: Str  | curve: Curve {
  linear         | "Linear"    | Curve { x1: 0.0, y1: 0.0, x2: 1.0, y2: 1.0 }
  standard       | "Standard"  | Curve { x1: 0.4, y1: 0.0, x2: 0.2, y2: 1.0 }
  enter          | "Enter"     | Curve { x1: 0.22, y1: 1.0, x2: 0.36, y2: 1.0 }
  exit           | "Exit"      | Curve { x1: 0.4, y1: 0.0, x2: 1.0, y2: 1.0 }
  overshoot      | "Overshoot" | Curve { x1: 0.34, y1: 1.56, x2: 0.64, y2: 1.0 }
  wind_up        | "Wind up"   | Curve { x1: 0.36, y1: 0.0, x2: 0.66, y2: -0.56 }
}

// Returns the nearest curve to the one that has these handles.
pub fn Curve.new(x1: F64, y1: F64, x2: F64, y2: F64) -> Curve {
  Curve {
    x1: within(x1, 0.0, 1.0),
    y1: within(y1, -9.0, 10.0),
    x2: within(x2, 0.0, 1.0),
    y2: within(y2, -9.0, 10.0),
  }
}

// How much of a move is done when this share of its time has passed.
pub fn Curve.progress(self, time: F64) -> F64 { @arc(1.0).value_at(time) }

pub fn Curve.arc(self, rise: F64) -> Arc {
  Arc { x1: @x1, y1: @y1 * rise, x2: @x2, y2: @y2 * rise, rise }
}

// The same curve, with any wind-up or overshoot cut down to the size of the move itself. So when
// one of the move's ends is changed, no point on the way changes by more than twice as much.
pub fn Curve.tamed(self) -> Curve {
  Curve(@x1, within(@y1, -1.0, 2.0), @x2, within(@y2, -1.0, 2.0))
}

pub fn Curve.rounded(self, places: Int) -> Curve {
  require 0 <= places <= 5

  Curve(@x1.round_to(places), @y1.round_to(places), @x2.round_to(places), @y2.round_to(places))
}

// The curve that plays the same move backward.
pub fn Curve.mirrored(self) -> Curve {
  Curve(opposite(@x2), opposite(@y2), opposite(@x1), opposite(@y1))
}

// In floats 1 - 0.34 isn't quite 0.66, and a mirrored Overshoot has to equal Wind up. A handle with
// many digits isn't rounded, since that would show where its curve is vertical.
fn opposite(handle: F64) -> F64 {
  exact = 1.0 - handle
  if exact.is_near(exact.round_to(5), 1e-14) { exact.round_to(5) } else { exact }
}

pub fn Curve.numbers(self) -> Text {
  [@x1, @y1, @x2, @y2].map(n => short(n, places: 5)).join(", ")
}

pub fn Curve.css(self) -> Text {
  if self == Preset.linear.curve { "linear" } else { "cubic-bezier({@numbers()})" }
}

// Reads four numbers, with or without "cubic-bezier(…)" round them.
pub fn Curve.read(text: Str) -> Curve? {
  inside = (text.cut('(').1 else text).cut(')').0
  [x1, y1, x2, y2] = inside.split(',').list().map(part => part.trim().to_float()) else return none
  Curve {
    x1: try Time.of(try x1),
    y1: try Progress.of(try y1),
    x2: try Time.of(try x2),
    y2: try Progress.of(try y2),
  }
}

// A curve that goes from 0 to `rise`, in any units. Every stretch of an arc is an arc, even one
// that CSS can't express, as when it ends where it began or has a handle outside its own time.
pub data Arc { x1: F64, y1: F64, x2: F64, y2: F64, rise: F64 }

pub fn Arc.value_at(self, time: F64) -> F64 {
  at = @parameter_at(time)
  blossom(@y1, @y2, @rise, at, at, at)
}

// The stretch between two times. Its ends are found as exactly as they can be, since any error in
// time shows where an arc is vertical.
pub fn Arc.between(self, start: F64, end: F64) -> Arc {
  (from, to) = (@parameter_at(start, halvings: 54), @parameter_at(end, halvings: 54))
  (x1, x2, duration) = axis_between(@x1, @x2, 1.0, from, to)
  (y1, y2, rise) = axis_between(@y1, @y2, @rise, from, to)
  if duration.abs() < 1e-9 { return Preset.linear.curve.arc(rise) }
  Arc { x1: x1 / duration, y1, x2: x2 / duration, y2, rise }
}

// Whether it keeps to one speed, as a hold does too.
pub fn Arc.is_straight(self) -> Bool {
  (@y1 - @x1 * @rise).abs() + (@y2 - @x2 * @rise).abs() <= 1e-9 * @rise.abs()
}

// The nearest curve that CSS can express.
pub fn Arc.curve(self) -> Curve {
  goes_nowhere = @rise.abs() <= 1e-9 * (@y1.abs() + @y2.abs())
  if goes_nowhere or @is_straight() { return Preset.linear.curve }
  Curve(@x1, @y1 / @rise, @x2, @y2 / @rise)
}

// Time never runs backward along an arc, so halving finds the point that has a given time.
fn Arc.parameter_at(self, time: F64, halvings: Int = 40) -> F64 {
  if time <= 0.0 { return 0.0 }
  if time >= 1.0 { return 1.0 }
  var low = 0.0, high = 1.0
  for _ in 0..halvings {
    middle = (low + high) / 2.0
    if blossom(@x1, @x2, 1.0, middle, middle, middle) < time { low = middle } else { high = middle }
  }

  high
}

// De Casteljau's construction for the points 0, `first`, `second` and `last`, with a parameter for
// each round. Three equal parameters give a point on the arc, and mixed ones give a stretch's
// handles.
fn blossom(first: F64, second: F64, last: F64, a: F64, b: F64, c: F64) -> F64 {
  (left, middle, right) = (blend(0.0, first, a), blend(first, second, a), blend(second, last, a))
  blend(blend(left, middle, b), blend(middle, right, b), c)
}

// One axis of a stretch's two handles and its end, measured from its start.
fn axis_between(first: F64, second: F64, last: F64, from: F64, to: F64) -> (F64, F64, F64) {
  start = blossom(first, second, last, from, from, from)
  (
    blossom(first, second, last, from, from, to) - start,
    blossom(first, second, last, from, to, to) - start,
    blossom(first, second, last, to, to, to) - start,
  )
}

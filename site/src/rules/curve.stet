// Easing curves, which mean what CSS's cubic-bezier() does.
import json { Json }
import ./numbers { blend, short, within }

pub type Time = F64 where 0.0 <= it <= 1.0

// Progress below 0 winds up before a move, and progress above 1 overshoots its end.
pub type Progress = F64 where -9.0 <= it <= 10.0

pub data Curve { x1: Time, y1: Progress, x2: Time, y2: Progress }
pub Curve is Json

pub table Preset | label: Str  | curve: Curve {
  linear         | "Linear"    | Curve { x1: 0.0, y1: 0.0, x2: 1.0, y2: 1.0 }
  standard       | "Standard"  | Curve { x1: 0.4, y1: 0.0, x2: 0.2, y2: 1.0 }
  enter          | "Enter"     | Curve { x1: 0.22, y1: 1.0, x2: 0.36, y2: 1.0 }
  exit           | "Exit"      | Curve { x1: 0.4, y1: 0.0, x2: 1.0, y2: 1.0 }
  overshoot      | "Overshoot" | Curve { x1: 0.34, y1: 1.56, x2: 0.64, y2: 1.0 }
  wind_up        | "Wind up"   | Curve { x1: 0.36, y1: 0.0, x2: 0.66, y2: -0.56 }
}

// Returns the nearest curve to the one that has these handles.
pub fn Curve.new(x1: F64, y1: F64, x2: F64, y2: F64) -> Curve {
  Curve {
    x1: within(x1, 0.0, 1.0),
    y1: within(y1, -9.0, 10.0),
    x2: within(x2, 0.0, 1.0),
    y2: within(y2, -9.0, 10.0),
  }
}

// How much of a move is done when this share of its time has passed.
pub fn Curve.progress(self, time: F64) -> F64 {
  at = @parameter_at(time)
  blossom(@y1, @y2, at, at, at)
}

// Returns the stretch between two times as a curve of its own. CSS can't express every stretch,
// such as one that ends where it began, and then this is only a curve near it.
pub fn Curve.between(self, start: F64, end: F64) -> Curve {
  (from, to) = (@parameter_at(start), @parameter_at(end))
  (x1, x2) = handles_between(@x1, @x2, from, to) else return Preset.linear.curve
  (y1, y2) = handles_between(@y1, @y2, from, to) else return Preset.linear.curve
  if x1 == y1 and x2 == y2 { Preset.linear.curve } else { Curve(x1, y1, x2, y2) }
}

// The same curve, with any wind-up or overshoot cut down to an ordinary size.
pub fn Curve.tamed(self) -> Curve {
  Curve(@x1, within(@y1, -1.0, 2.0), @x2, within(@y2, -1.0, 2.0))
}

pub fn Curve.rounded(self, places: Int) -> Curve {
  require 0 <= places <= 5

  Curve(@x1.round_to(places), @y1.round_to(places), @x2.round_to(places), @y2.round_to(places))
}

pub fn Curve.numbers(self) -> Text {
  [@x1, @y1, @x2, @y2].map(n => short(n, places: 5)).join(", ")
}

pub fn Curve.css(self) -> Text {
  if self == Preset.linear.curve { "linear" } else { "cubic-bezier({@numbers()})" }
}

// Reads four numbers, with or without "cubic-bezier(…)" round them.
pub fn Curve.read(text: Str) -> Curve? {
  inside = (text.cut('(').1 else text).cut(')').0
  [x1, y1, x2, y2] = inside.split(',').list().map(part => part.trim().to_float()) else return none
  Curve {
    x1: try Time.of(try x1),
    y1: try Progress.of(try y1),
    x2: try Time.of(try x2),
    y2: try Progress.of(try y2),
  }
}

// Time never runs backward along a curve, so halving finds the point that has a given time.
fn Curve.parameter_at(self, time: F64) -> F64 {
  if time <= 0.0 { return 0.0 }
  if time >= 1.0 { return 1.0 }
  var low = 0.0, high = 1.0
  for _ in 0..40 {
    middle = (low + high) / 2.0
    if blossom(@x1, @x2, middle, middle, middle) < time { low = middle } else { high = middle }
  }

  high
}

// De Casteljau's construction for the points 0, `first`, `second` and 1, with a parameter for each
// round. Three equal parameters give a point on the curve, and mixed ones give a stretch's handles.
fn blossom(first: F64, second: F64, a: F64, b: F64, c: F64) -> F64 {
  (left, middle, right) = (blend(0.0, first, a), blend(first, second, a), blend(second, 1.0, a))
  blend(blend(left, middle, b), blend(middle, right, b), c)
}

// One axis of a stretch's handles, scaled so that the stretch runs from 0 to 1.
fn handles_between(first: F64, second: F64, from: F64, to: F64) -> (F64, F64)? {
  start = blossom(first, second, from, from, from)
  span = blossom(first, second, to, to, to) - start
  if span.abs() < 1e-9 { return none }
  near = blossom(first, second, from, from, to)
  far = blossom(first, second, from, to, to)
  ((near - start) / span, (far - start) / span)
}

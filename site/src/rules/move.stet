// Frames, and how a value travels across them.
import json { Json }
import ./curve { Arc, Curve }
import ./numbers { within }

pub const frames_per_second = 60
pub const last_frame = 10 * frames_per_second

pub type Frame = Int where 0 <= it <= last_frame
pub type FrameCount = Int where 1 <= it <= last_frame
pub type Shift = Int where -last_frame <= it <= last_frame

// A property's value, in pixels or in percent.
pub type Amount = F64 where -1e6 <= it <= 1e6

// When a frame shows, to the nearest millisecond.
pub fn milliseconds(frame: Int) -> Int {
  (frame * 1000 + frames_per_second / 2) / frames_per_second
}

expect [0, 1, 2, 3, 60].map(milliseconds) == [0, 17, 33, 50, 1000]

// A change of units, as from one parent's pixels to another's.
pub data Conversion { times: F64 = 1.0, plus: F64 = 0.0 }

pub fn Conversion.apply(self, value: Amount) -> Amount? { Amount.of(value * @times + @plus) }

// A share of a move's time.
pub type Lead = F64 where -1.0 <= it <= 1.0

// How far the handles of an edited half are from those of its curve. `y1` and `y2` are in the
// property's own units, so a bounce keeps its size while the curve is stretched.
pub data Bounce { x1: Lead, y1: Amount, x2: Lead, y2: Amount }

// What an arc has that a curve lacks, or none if that's only rounding.
fn bounce_beyond(arc: Arc, curve: Curve) -> Bounce? {
  plain = curve.arc(arc.rise)
  (x1, y1, x2, y2) = (arc.x1 - plain.x1, arc.y1 - plain.y1, arc.x2 - plain.x2, arc.y2 - plain.y2)
  if arc.is_straight() or x1.abs() + y1.abs() + x2.abs() + y2.abs() < 1e-9 { return none }
  Bounce {
    x1: within(x1, -1.0, 1.0),
    y1: within(y1, -1e6, 1e6),
    x2: within(x2, -1.0, 1.0),
    y2: within(y2, -1e6, 1e6),
  }
}

// A bounce is a distance, so it's scaled but not shifted.
pub fn Bounce.converted(self, conversion: Conversion) -> Bounce? {
  scaling = Conversion { times: conversion.times }
  Bounce { ..self, y1: try scaling.apply(@y1), y2: try scaling.apply(@y2) }
}

pub data Move { from: Amount, to: Amount, frames: FrameCount, curve: Curve, bounce: Bounce? = none }

pub fn Move.value_after(self, frames: Int) -> Amount {
  if frames <= 0 or @is_hold() { return @from }
  if frames >= @frames { return @to }
  within(@from + @arc().value_at(F64(frames) / F64(@frames)), -1e6, 1e6)
}

// The same move, played backward.
fn Move.mirrored(self) -> Move {
  bounce = @bounce.map(it => Bounce { x1: -it.x2, y1: it.y2, x2: -it.x1, y2: it.y1 })
  Move { from: @to, to: @from, frames: @frames, curve: @curve.mirrored(), bounce }
}

fn Move.is_hold(self) -> Bool { @from == @to and @bounce is none }

fn Move.arc(self) -> Arc {
  plain = @curve.arc(@to - @from)
  bounce = @bounce else return plain
  Arc {
    ..plain,
    x1: plain.x1 + bounce.x1,
    y1: plain.y1 + bounce.y1,
    x2: plain.x2 + bounce.x2,
    y2: plain.y2 + bounce.y2,
  }
}

// Some of a move's frames, counted from its beginning. What README.md and the tests call a half of
// a split move is a Part. A part keeps the whole move, and not a curve that was fitted to it, so
// splitting a move loses nothing, however often it's done.
pub data Part { whole: Move, start: Frame, end: Frame }
pub Part is Json

pub fn Part.value_after(self, frames: Frame) -> Amount { @whole.value_after(@start + frames) }

// Whether the next part carries on the same move.
pub fn Part.leads_to(self, next: Part) -> Bool { @whole == next.whole and @end == next.start }

// The part's shape as a curve of its own, or the nearest that CSS can express. A part of a hold has
// no shape to keep, so it has the whole's curve.
pub fn Part.curve(self) -> Curve {
  if @whole.is_hold() or (@is_whole() and @whole.bounce is none) { return @whole.curve }
  @arc().curve()
}

// The part as a move of its own, between other ends. One that ends near where it began has a huge
// overshoot for its distance, so only a tame curve is stretched, and the rest is kept as a bounce.
pub fn Part.stretched(self, from: Amount, to: Amount, frames: FrameCount) -> Move {
  if @is_whole() { return Move { ..@whole, from, to, frames } }
  curve = @curve().tamed()
  Move { from, to, frames, curve, bounce: bounce_beyond(@arc(), curve) }
}

// The same frames, played backward. A file may have a part that runs on after its move has ended.
pub fn Part.mirrored(self) -> Part {
  frames = @whole.frames
  Part { whole: @whole.mirrored(), start: max(frames - @end, 0), end: max(frames - @start, 0) }
}

fn Part.is_whole(self) -> Bool { @start == 0 and @end == @whole.frames }

fn Part.arc(self) -> Arc {
  frames = F64(@whole.frames)
  @whole.arc().between(F64(@start) / frames, F64(@end) / frames)
}

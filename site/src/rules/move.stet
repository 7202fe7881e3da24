// Frames, and how a value travels across them.
import json { Json }
import ./curve { Curve }
import ./numbers { blend, within }

pub const frames_per_second = 60
pub const last_frame = 10 * frames_per_second

pub type Frame = Int where 0 <= it <= last_frame
pub type FrameCount = Int where 1 <= it <= last_frame
pub type Shift = Int where -last_frame <= it <= last_frame

// A property's value, in pixels or in percent.
pub type Amount = F64 where -1e6 <= it <= 1e6

// When a frame shows, to the nearest millisecond.
pub fn milliseconds(frame: Int) -> Int {
  (frame * 1000 + frames_per_second / 2) / frames_per_second
}

expect [0, 1, 2, 3, 60].map(milliseconds) == [0, 17, 33, 50, 1000]

// A change of units, as from one parent's pixels to another's.
pub data Conversion { times: F64 = 1.0, plus: F64 = 0.0 }

pub fn Conversion.apply(self, value: Amount) -> Amount? { Amount.of(value * @times + @plus) }

pub data Move { from: Amount, to: Amount, frames: FrameCount, curve: Curve }

pub fn Move.value_after(self, frames: Int) -> Amount {
  if frames <= 0 or @from == @to { return @from }
  if frames >= @frames { return @to }
  within(blend(@from, @to, @curve.progress(F64(frames) / F64(@frames))), -1e6, 1e6)
}

// Some of a move's frames, counted from its beginning. A part keeps the whole move, and not a curve
// that was fitted to it, so splitting a move loses nothing, however often it's done.
pub data Part { whole: Move, start: Frame, end: Frame }
pub Part is Json

pub fn Part.value_after(self, frames: Frame) -> Amount { @whole.value_after(@start + frames) }

// Whether the next part carries on the same move.
pub fn Part.leads_to(self, next: Part) -> Bool { @whole == next.whole and @end == next.start }

// A part of a hold has no shape of its own to keep, so it has the whole's curve too.
pub fn Part.has_whole_curve(self) -> Bool {
  (@start == 0 and @end == @whole.frames) or @whole.from == @whole.to
}

// The part's shape as a curve of its own, or the nearest that CSS can express.
pub fn Part.curve(self) -> Curve {
  if @has_whole_curve() { return @whole.curve }
  frames = F64(@whole.frames)
  @whole.curve.between(F64(@start) / frames, F64(@end) / frames)
}

import json { Json }
import ./curve { Curve, Preset }
import ./move { Amount, Conversion, Frame, Move, Part }

// How a value gets from one keyframe to the next.
pub type Easing = curve(Curve) | part(Part)

pub data Keyframe { frame: Frame, value: Amount, easing: Easing = :curve(Preset.standard.curve) }
pub Keyframe is Json

// Returns what plays between this keyframe and the next. A part of a split move plays as it always
// did until one of its ends is changed, and then its shape is stretched to reach them.
pub fn Keyframe.part_until(self, next: Keyframe) -> Part {
  require @frame < next.frame

  // The value never jumps as it leaves one keyframe or reaches the next.
  claim result.end - result.start == next.frame - @frame
  claim is_same(result.value_after(0), @value)
  claim is_same(result.value_after(next.frame - @frame), next.value)

  frames = next.frame - @frame
  whole = match @easing {
    :part(part) if joins(part, self, next) => return part
    :part(part) => part.stretched(@value, next.value, frames)
    :curve(curve) => Move { from: @value, to: next.value, frames, curve }
  }

  Part { whole, start: 0, end: frames }
}

// An easing that plays the same until the next keyframe, but is no longer part of a longer move.
pub fn Keyframe.detached(self, next: Keyframe) -> Easing {
  require @frame < next.frame

  frames = next.frame - @frame
  :part(Part {
    whole: @part_until(next).stretched(@value, next.value, frames),
    start: 0,
    end: frames,
  })
}

fn joins(part: Part, from: Keyframe, to: Keyframe) -> Bool {
  part.end - part.start == to.frame - from.frame
    and is_same(part.whole.value_after(part.start), from.value)
    and is_same(part.whole.value_after(part.end), to.value)
}

// This allows for the rounding that comes of converting values for a new parent.
fn is_same(a: Amount, b: Amount) -> Bool { a == b or (a - b).abs() <= 1e-7 }

pub fn Keyframe.converted(self, conversion: Conversion) -> Keyframe? {
  claim if result is some(key) {
    key.frame == @frame and key.value == @value * conversion.times + conversion.plus
  }

  // The curve is kept. A part's whole move is converted too, or it wouldn't meet its keyframes.
  claim if result is some(key) {
    match @easing {
      :curve(_) => identical(key.easing, @easing)
      :part(was) => key.easing is :part(now)
        and identical(now, Part {
          ..was,
          whole: Move {
            ..was.whole,
            from: now.whole.from,
            to: now.whole.to,
            bounce: now.whole.bounce,
          },
        })
        and now.whole.from == conversion.apply(was.whole.from)
        and now.whole.to == conversion.apply(was.whole.to)
        and (now.whole.bounce is none) == (was.whole.bounce is none)
        and now.whole.bounce == was.whole.bounce?.converted(conversion)
    }
  }

  var key = Keyframe { ..self, value: try conversion.apply(@value) }
  if edit key.easing is :part(part) {
    part.whole.from = try conversion.apply(part.whole.from)
    part.whole.to = try conversion.apply(part.whole.to)
    if edit part.whole.bounce is some(bounce) { bounce = try bounce.converted(conversion) }
  }

  key
}

// Returns the easing for two moves that become one, which undoes a split if they came from one.
pub fn Easing.joined(self, next: Easing) -> Easing {
  if self is :part(first) and next is :part(second) and first.leads_to(second) {
    return :part(Part { ..first, end: second.end })
  }

  self
}

pub fn Easing.mirrored(self) -> Easing {
  match self {
    :curve(curve) => :curve(curve.mirrored())
    :part(part) => :part(part.mirrored())
  }
}

// The curve that was chosen, before any split.
pub fn Easing.unsplit(self) -> Easing {
  if self is :part(part) { :curve(part.whole.curve) } else { self }
}

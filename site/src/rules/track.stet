// One property of one layer, over time.
import json { Json }
import ./curve { Curve }
import ./keyframe { Keyframe }
import ./move { Amount, Conversion, Frame, Part, Shift, last_frame }

// `still` is the value while there are no keyframes.
pub type Track { pub readonly still: Amount, pub readonly keys: List<Keyframe> = [] }
  // The keyframes are in order, and no two are on the same frame.
  // allow(slow-guard): A list that passes has no more keyframes than there are frames.
  claim every later in 0..@keys.size {
    every earlier in 0..later { @keys[earlier].frame < @keys[later].frame }
  }

pub Track is Json

pub fn Track.new(still: Amount) -> Track { Track { still } }

pub fn Track.is_animated(self) -> Bool { not @keys.is_empty() }

pub fn Track.has_key(self, frame: Frame) -> Bool { @keys.any(key => key.frame == frame) }

pub fn Track.frames(self) -> List<Frame> { @keys.map(key => key.frame) }

// Whether it has a keyframe with this frame and value, whatever its easing.
pub spec fn Track.has_key_with(self, frame: Int, value: Amount) -> Bool {
  any key in @keys { key.frame == frame and identical(key.value, value) }
}

// Whether two tracks' keyframes have the same frames and values, apart from any on this frame.
pub spec fn Track.agrees_beside(self, other: Track, frame: Frame) -> Bool {
  (every key in @keys {
    key.frame == frame or other.has_key_with(key.frame, key.value)
  }) and (every key in other.keys { key.frame == frame or @has_key_with(key.frame, key.value) })
}

// Whether it keeps each of the other's keyframes whole, easing included, apart from one on this
// frame and the last one before it.
spec fn Track.keeps_easings_beside(self, other: Track, frame: Frame) -> Bool {
  every i, key in other.keys {
    if key.frame > frame or (i + 1 < other.keys.size and other.keys[i + 1].frame < frame) {
      @has_copy(key, key.frame)
    }
  }
}

// How many keyframes are on this frame or before it.
pub fn Track.passed_by(self, frame: Frame) -> Size {
  claim result <= @keys.size
  claim every i, key in @keys { (key.frame <= frame) == (i < result) }

  @keys.find_where(key => key.frame > frame) else @keys.size
}

pub fn Track.value_at(self, frame: Frame) -> Amount {
  // A keyframe pins its value to its frame.
  claim every key in @keys {
    if key.frame == frame { result == key.value }
  }

  passed = @passed_by(frame)
  if passed == 0 { return @keys.first()?.value else @still }
  key = @keys[passed - 1]
  if key.frame == frame { return key.value }
  next = @keys.get(passed) else return key.value
  key.part_until(next).value_after(frame - key.frame)
}

// Whether its value ever changes. Keyframes may only hold it.
pub fn Track.moves(self) -> Bool {
  any frame in 1..=last_frame { @value_at(frame) != @value_at(0) }
}

// Whether the keyframe at this position only splits a move, so that neither half has been edited.
pub fn Track.is_split(self, at: Int) -> Bool {
  0 < at < @keys.size - 1
    and @keys[at - 1].part_until(@keys[at]).leads_to(@keys[at].part_until(@keys[at + 1]))
}

// The same motion, without the keyframes that only split a move.
pub fn Track.unsplit(self) -> Track {
  claim every i, key in @keys { @is_split(i) or result.has_key_with(key.frame, key.value) }
  claim every key in result.keys {
    any i, own in @keys { own.frame == key.frame and not @is_split(i) }
  }

  var track = copy self
  for at, key in @keys {
    invariant every kept in track.keys {
      any i, own in @keys { own.frame == kept.frame and not (i < at and @is_split(i)) }
    }

    if @is_split(at) { track.remove_key(key.frame) }
  }

  track
}

// The highest value at which a move starts or stops. A keyframe that only splits a move doesn't
// count, since it may be partway through an overshoot.
pub fn Track.highest_stop(self) -> Amount {
  var stops = List<Amount>()
  for at, key in @keys {
    if not @is_split(at) { stops.push(key.value) }
  }

  stops.max() else @still
}

// Pins the value that the track has on this frame.
pub fn Track.add_key(edit self, frame: Frame) {
  claim any key in @keys { key.frame == frame }
  claim @keys.size == old @keys.size + (if old @has_key(frame) { 0 } else { 1 })
  claim every other: Frame { @value_at(other) == (old self).value_at(other) }
  claim @agrees_beside(old self, frame)
  claim if old @has_key(frame) { identical(self, old self) }
  claim @keeps_easings_beside(old self, frame)

  if @has_key(frame) { return }
  at = @passed_by(frame)
  var added = Keyframe { frame, value: @value_at(frame) }
  if 0 < at < @keys.size {
    part = @keys[at - 1].part_until(@keys[at])
    cut = part.start + frame - @keys[at - 1].frame
    @keys[at - 1].easing = :part(Part { ..part, end: cut })
    added.easing = :part(Part { ..part, start: cut })
  } else if at > 0 {
    // The last keyframe may still hold a part whose other end was deleted.
    @keys[at - 1].easing = @keys[at - 1].easing.unsplit()
  }

  @keys.insert(at, added)
}

// Gives the track this value on this frame. That takes a keyframe, unless it has none at all.
pub fn Track.set_value(edit self, frame: Frame, value: Amount) {
  claim @value_at(frame) == value
  claim @has_key(frame) == old @is_animated()
  claim @agrees_beside(old self, frame)
  claim @keeps_easings_beside(old self, frame)

  if not @is_animated() {
    @still = value
    return
  }

  @add_key(frame)
  at = @passed_by(frame) - 1
  @keys[at].value = value
}

// Sets the curve of the move that starts on this frame.
pub fn Track.set_curve(edit self, frame: Frame, curve: Curve) {
  claim identical(@still, old @still) and @keys.size == old @keys.size
  claim every i, key in old @keys {
    identical(
      @keys[i],
      if key.frame == frame { Keyframe { ..key, easing: :curve(curve) } } else { key },
    )
  }

  at = @keys.find_where(key => key.frame == frame) else return
  @keys[at].easing = :curve(curve)
}

// When its only keyframe goes, the track keeps that value.
pub fn Track.remove_key(edit self, frame: Frame) {
  claim not @has_key(frame)
  claim @keys.size == old @keys.size - (if old @has_key(frame) { 1 } else { 0 })
  claim @agrees_beside(old self, frame)
  claim @keeps_easings_beside(old self, frame)

  at = @keys.find_where(key => key.frame == frame) else return
  removed = @keys.remove(at)
  if @keys.is_empty() { @still = removed.value }
  if at > 0 {
    @keys[at - 1].easing = @keys[at - 1].easing.joined(removed.easing)
  }
}

// Where a keyframe goes when those on `frames` are moved.
pub spec fn sent_to(frame: Frame, frames: [Frame], by: Int) -> Int {
  if frames.has(frame) { frame + by } else { frame }
}

// Whether every keyframe would be on the timeline, and on a frame of its own.
pub spec fn Track.can_shift(self, frames: [Frame], by: Int) -> Bool {
  every later, key in @keys {
    0 <= sent_to(key.frame, frames, by) <= last_frame and every earlier in 0..later {
      sent_to(@keys[earlier].frame, frames, by) != sent_to(key.frame, frames, by)
    }
  }
}

// Whether it has a keyframe on this frame, with the value and the easing of `key`.
pub spec fn Track.has_copy(self, key: Keyframe, frame: Int) -> Bool {
  any own in @keys {
    own.frame == frame and identical(own.value, key.value) and identical(own.easing, key.easing)
  }
}

// Moves the keyframes that are on these frames. Returns none if one would land on another, or
// leave the timeline.
pub fn Track.shifted(self, frames: [Frame], by: Shift) -> Track? {
  claim (result is not none) == @can_shift(frames, by)

  // Retiming never overwrites a keyframe.
  claim if result is some(track) { track.keys.size == @keys.size }
  claim if result is some(track) {
    every key in @keys { track.has_copy(key, sent_to(key.frame, frames, by)) }
  }

  var keys = List<Keyframe>()
  for at, key in @keys {
    invariant keys.size == at
    invariant every i in 0..at {
      keys[i].frame == sent_to(@keys[i].frame, frames, by)
        and identical(keys[i].value, @keys[i].value)
        and identical(keys[i].easing, @keys[i].easing)
    }

    frame = if frames.has(key.frame) { try Frame.of(key.frame + by) } else { key.frame }
    keys.push(Keyframe { ..key, frame })
  }

  with_keys(@still, keys)
}

// Puts each keyframe on the frame that's listed for it, where it splits no move. Returns none
// unless those frames rise.
pub fn Track.placed(self, frames: [Frame]) -> Track? {
  require frames.size == @keys.size

  claim (result is none) == any i in 1..frames.size { frames[i - 1] >= frames[i] }
  claim if result is some(track) {
    track.keys.size == @keys.size and every i, key in track.keys {
      key.frame == frames[i] and identical(key.value, @keys[i].value)
    }
  }

  if any i in 1..frames.size { frames[i - 1] >= frames[i] } { return none }
  keys = List.filled_by(frames.size, i => Keyframe { ..@keys[i], frame: frames[i] })
  var track = Track { still: @still, keys }

  // Halves that were retimed by hand may be back at their first lengths, but they're still edited.
  for at in 1..frames.size - 1 {
    if track.is_split(at) {
      track.keys[at].easing = track.keys[at].detached(track.keys[at + 1])
    }
  }

  track
}

// The same motion played backward, in which `first` and `last` change places.
pub fn Track.mirrored(self, first: Frame, last: Frame) -> Track {
  require every key in @keys { first <= key.frame <= last }

  claim result.keys.size == @keys.size
  claim every i, key in @keys {
    image = result.keys[@keys.size - 1 - i]
    image.frame == first + last - key.frame and identical(image.value, key.value)
  }

  keys = List.filled_by(@keys.size, i => {
    at = @keys.size - 1 - i

    // A move's easing goes to its other end. The last keyframe's is only there for a later move.
    easing = if at > 0 { @keys[at - 1].easing.mirrored() } else { @keys[i].easing }
    Keyframe { frame: first + last - @keys[at].frame, value: @keys[at].value, easing }
  })

  Track { still: @still, keys }
}

// Whether this frame isn't partway between two keyframes.
pub spec fn Track.is_settled(self, frame: Frame) -> Bool {
  @has_key(frame) or @passed_by(frame) == 0 or @passed_by(frame) == @keys.size
}

// Whether none of the values that it stores is further from 0 than this.
pub spec fn Track.is_within(self, limit: F64) -> Bool {
  @still.abs() <= limit and every key in @keys {
    key.value.abs() <= limit
      and if key.easing is :part(part) {
        part.whole.from.abs() <= limit
          and part.whole.to.abs() <= limit
          and if part.whole.bounce is some(bounce) {
            bounce.y1.abs() <= limit and bounce.y2.abs() <= limit
          }
      }
  }
}

pub spec fn Track.can_convert(self, conversion: Conversion) -> Bool {
  conversion.apply(@still) is not none
    and every key in @keys { key.converted(conversion) is not none }
}

// The same motion in other units, or none if a value would be out of range.
pub fn Track.converted(self, conversion: Conversion) -> Track? {
  claim (result is not none) == @can_convert(conversion)
  claim if result is some(track) {
    identical(conversion.apply(@still), some(track.still))
      and track.keys.size == @keys.size
      and every i, key in @keys { identical(key.converted(conversion), some(track.keys[i])) }
  }

  var keys = List<Keyframe>()
  for key in @keys { keys.push(try key.converted(conversion)) }
  Track { still: try conversion.apply(@still), keys }
}

// The same motion, but holding at `most` wherever it went higher. That takes a keyframe on each
// side of every place where it crosses.
pub fn Track.capped(self, most: Amount) -> Track {
  var track = copy self
  for frame in 0..last_frame {
    if (@value_at(frame) >= most) != (@value_at(frame + 1) >= most) {
      track.add_key(frame)
      track.add_key(frame + 1)
    }
  }

  keys = track.keys.map(key => if key.value >= most {
    Keyframe { frame: key.frame, value: most }
  } else {
    key
  })

  Track { still: min(@still, most), keys }
}

spec fn have_own_frames(keys: [Keyframe]) -> Bool {
  every later in 0..keys.size {
    every earlier in 0..later { keys[earlier].frame != keys[later].frame }
  }
}

// Returns none if two of the keyframes share a frame.
fn with_keys(still: Amount, take keys: List<Keyframe>) -> Track? {
  claim (result is not none) == have_own_frames(old keys)
  claim if result is some(track) {
    identical(track.still, still) and is_permutation(track.keys, old keys)
  }

  keys.sort_by(key => key.frame)
  if any i in 1..keys.size { keys[i - 1].frame == keys[i].frame } { return none }
  Track { still, keys }
}

// Pacing one track.
import ./move { Frame, last_frame }
import ./track { Track }

// Why a track can't be paced.
pub type Misfit = too_late | crowded

// How a layer waits its turn in a list. It's stretched as if it were `lead` frames earlier, and
// then waits for `wait` frames.
pub data Delay { lead: Frame = 0, wait: Size = 0 }

// Sends the frames from `first` to `last` to those that begin at `start` and last for `duration`.
pub data Warp {
  first: Frame,
  last: Frame,
  start: Frame,
  duration: u32,
  is_reversed: Bool = false,
  delay: Delay = Delay {},
}

// A number of frames, in proportion and to the nearest, with a half rounding up.
pub fn Warp.scaled(self, frames: Int) -> Int {
  span = @last - @first
  if span <= 0 { 0 } else { (2 * frames * @duration + span) / (2 * span) }
}

// Where a frame is once any reversing has been done.
pub fn Warp.after_reversing(self, frame: Frame) -> Int {
  if @is_reversed { @first + @last - frame } else { frame }
}

// Where it goes from there.
pub fn Warp.stretched(self, frame: Int) -> Int {
  @start + @scaled(frame - @delay.lead - @first) + @delay.wait
}

pub fn Warp.send(self, frame: Frame) -> Int { @stretched(@after_reversing(frame)) }

// Whether every keyframe would be on the timeline, and every ordinary one on a frame of its own.
pub spec fn Warp.fits(self, track: Track) -> Bool {
  opaque

  every later, key in track.keys {
    0 <= @send(key.frame) <= last_frame and every earlier in 0..later {
      track.is_split(earlier)
        or track.is_split(later)
        or @send(track.keys[earlier].frame) != @send(key.frame)
    }
  }
}

// Whether each ordinary keyframe has gone to its new frame with its value, and none has been made
// up.
pub spec fn Warp.carries(self, was: Track, now: Track) -> Bool {
  opaque

  (every i, key in was.keys {
    was.is_split(i) or now.has_key_with(@send(key.frame), key.value)
  })
    and every key in now.keys {
      any own in was.keys { @send(own.frame) == key.frame }
    }
}

pub fn Warp.apply(self, track: Track) -> Track {
  require every key in track.keys { @first <= key.frame <= @last }

  claim succeeds == @fits(track)
  claim if succeeds { @carries(track, result) }

  if not @is_reversed and track.keys.all(key => @send(key.frame) == key.frame) { return track }
  if not track.keys.all(key => 0 <= @send(key.frame) <= last_frame) { fail Misfit.too_late }

  // The keyframes that only split a move are taken out, so that they have no say, and then put
  // back.
  ordinary = track.unsplit()
  var paced = @moved(ordinary) else fail Misfit.crowded
  prove every key in ordinary.keys { paced.has_key_with(@send(key.frame), key.value) }
  prove every key in paced.keys {
    any own in ordinary.keys { @send(own.frame) == key.frame }
  }

  for at, key in track.keys {
    invariant @carries(track, paced)

    if track.is_split(at) { paced.add_key(@send(key.frame)) }
  }

  paced
}

// Sends each keyframe to its new frame, or returns none if two would share one.
fn Warp.moved(self, track: Track) -> Track? {
  require every key in track.keys {
    @first <= key.frame <= @last and 0 <= @send(key.frame) <= last_frame
  }

  claim (result is not none) == every later, key in track.keys {
    every earlier in 0..later { @send(track.keys[earlier].frame) != @send(key.frame) }
  }

  claim if result is some(now) {
    now.keys.size == track.keys.size and every i, key in track.keys {
      sent = now.keys[if @is_reversed { track.keys.size - 1 - i } else { i }]
      sent.frame == @send(key.frame) and identical(sent.value, key.value)
    }
  }

  unstretched = if @is_reversed { track.mirrored(@first, @last) } else { track }
  unstretched.placed(unstretched.keys.map(key => @stretched(key.frame)))
}

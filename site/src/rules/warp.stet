// Pacing one track.
import ./lists { Rank }
import ./move { Frame, last_frame }
import ./track { Track }

// Why a track can't be paced.
pub type Misfit = too_late | crowded

// Sends the frames from `first` to `last` to those that begin at `start` and last for `duration`. A
// layer that's in no list has the default rank.
pub data Warp {
  first: Frame,
  last: Frame,
  start: Frame,
  duration: u32,
  is_reversed: Bool = false,
  rank: Rank = Rank {},
}

// A number of frames, in proportion and to the nearest, with a half rounding up.
fn Warp.scaled(self, frames: Int) -> Int {
  span = @last - @first
  if span <= 0 { 0 } else { (2 * frames * @duration + span) / (2 * span) }
}

// Where a frame goes once any reversing has been done. An item of a list takes the earliest item's
// frames, and waits for as many gaps as it did.
fn Warp.stretched(self, frame: Int) -> Int {
  turn = if @is_reversed { @rank.from_last } else { @rank.from_first }
  @start + @scaled(frame - turn * @rank.gap - @first) + turn * max(@scaled(@rank.gap), 1)
}

pub fn Warp.send(self, frame: Frame) -> Int {
  @stretched(if @is_reversed { @first + @last - frame } else { frame })
}

pub fn Warp.apply(self, track: Track) -> Track {
  require every key in track.keys { @first <= key.frame <= @last }

  if not @is_reversed and track.keys.all(key => @send(key.frame) == key.frame) { return track }
  if not track.keys.all(key => 0 <= @send(key.frame) <= last_frame) { fail Misfit.too_late }

  // The keyframes that only split a move are taken out, so that they have no say, and then put
  // back.
  var ordinary = track.unsplit()
  if @is_reversed { ordinary = ordinary.mirrored(@first, @last) }
  var paced =
    ordinary.placed(ordinary.keys.map(key => @stretched(key.frame))) else fail Misfit.crowded
  for at, key in track.keys {
    if track.is_split(at) { paced.add_key(@send(key.frame)) }
  }

  paced
}

import ./curve { Preset, Time }
import ./sketches { Early }

pub fn track_of(keys: [(Frame, Amount)], curve: Curve = Preset.linear.curve) -> Track {
  var track = Track(0.0)
  for (frame, value) in keys {
    track.add_key(frame)
    track.set_value(frame, value)
    track.set_curve(frame, curve)
  }

  track
}

pub fn pinned(track: Track) -> List<(Frame, Amount)> {
  track.keys.map(key => (key.frame, key.value))
}

fn played(track: Track) -> List<Amount> { List.filled_by(41, frame => track.value_at(frame)) }

test "a track holds before its first keyframe and after its last" {
  track = track_of([(10, 100.0), (20, 200.0), (30, 0.0)])
  expect track.value_at(0) == 100.0 and track.value_at(600) == 0.0
  expect track.value_at(12).is_near(120.0, 1e-6) and track.value_at(29).is_near(20.0, 1e-6)
}

test "a value that's set on a still track makes no keyframe" {
  var track = Track(5.0)
  track.set_value(9, 7.0)
  expect track.keys.is_empty() and track.value_at(0) == 7.0
}

test "adding keyframes and removing them again never changes a move" (
  curve: Curve,
  cuts: List<Early>,
) {
  original = track_of([(5, -40.0), (35, 300.0)], curve: curve)
  var track = copy original
  for cut in cuts {
    track.add_key(cut)
    expect played(track) == played(original)
  }

  for cut in cuts.filter(frame => not original.has_key(frame)) {
    track.remove_key(cut)
    expect played(track) == played(original)
  }
}

test "changing the end of a split move leaves its first part alone" {
  original = track_of([(0, 0.0), (40, 100.0)], curve: Preset.standard.curve)
  var track = copy original
  track.add_key(20)
  track.set_value(40, 200.0)
  expect played(track)[..21] == played(original)[..21]

  middle = original.value_at(20)
  share = (original.value_at(30) - middle) / (100.0 - middle)
  expect track.value_at(30).is_near(middle + share * (200.0 - middle), 1e-6)
}

test "a part that came back to near its start doesn't fly off when it's stretched" {
  var track = track_of([(0, 0.0), (30, 100.0)], curve: Preset.overshoot.curve)
  track.add_key(11)
  expect track.value_at(11).is_near(100.0, 1.0)
  track.set_value(30, 200.0)
  expect played(track).all(value => 0.0 <= value <= 300.0)
}

test "a track keeps the value of the last keyframe to be removed" {
  var track = track_of([(4, 9.0)])
  track.remove_key(4)
  expect track == Track(9.0)
}

test "a pulse that's made in the middle of a hold eases both ways" {
  var track = track_of([(0, 0.0), (40, 0.0)], curve: Preset.standard.curve)
  track.set_value(20, 100.0)
  expect played(track)
    == played(track_of([(0, 0.0), (20, 100.0), (40, 0.0)], curve: Preset.standard.curve))
}

test "a capped track holds at its cap, and is otherwise as it was" (
  curve: Curve,
  cut: Early,
  most: u8,
) {
  var track = track_of([(5, -40.0), (25, 200.0), (35, 0.0)], curve: curve)
  track.add_key(cut)
  expect played(track.capped(F64(most))) == played(track).map(value => min(value, F64(most)))
}

// A 400 px overshoot, split where it first nears its end.
pub fn split_overshoot() -> Track {
  var track = track_of([(0, 0.0), (30, 400.0)], curve: Preset.overshoot.curve)
  track.add_key(11)
  track
}

expect [11, 17].map(frame => split_overshoot().value_at(frame).round_to(1)) == [398.9, 439.1]

test "a split overshoot keeps its bounce when its end is nudged" {
  (end, least, most) = each((401.0, 437.1, 441.1), (398.9, 436.9, 441.3))
  var track = split_overshoot()
  track.set_value(30, end)
  expect least <= track.value_at(17) <= most
  expect played(track)[..12] == played(split_overshoot())[..12]
}

test "a large edit doesn't multiply a bounce" {
  var track = split_overshoot()
  track.set_value(30, 800.0)
  expect played(track).all(value => value <= 1239.1)
  expect played(track)[..12] == played(split_overshoot())[..12]
}

test "a split overshoot keeps its bounce when it's made longer" {
  track = try split_overshoot().shifted([30], 19)
  expect track.value_at(23).round_to(1) == 439.1
  expect played(track)[..12] == played(split_overshoot())[..12]
}

// Which keyframe is meant, counting round again if there are fewer.
pub type Nth = Int where 0 <= it <= 7

// A nudge is in fiftieths of a pixel, and `level` gives a keyframe the value of the one before it.
pub type Tweak = split(Early) | nudge(Nth, i16) | level(Nth) | retime(Nth, Early)
pub type Cut = Int where 1 <= it <= 29

// A move that's split and then edited, so that all of its moves are halves.
pub fn tweaked(curve: Curve, distance: i8, cut: Cut, tweaks: [Tweak]) -> Track {
  var track = track_of([(0, -40.0)], curve: curve)
  track.set_value(30, F64(distance) * 4.0 - 40.0)
  track.add_key(cut)
  for tweak in tweaks {
    keys = copy track.keys
    match tweak {
      // A keyframe past the last would begin a whole move.
      :split(frame) => if frame < keys[keys.size - 1].frame { track.add_key(frame) }
      :nudge(nth, by) => {
        key = keys[nth % keys.size]
        track.set_value(key.frame, key.value + F64(by) / 50.0)
      }
      :level(nth) => {
        at = nth % (keys.size - 1)
        track.set_value(keys[at + 1].frame, keys[at].value)
      }
      :retime(nth, frame) => {
        from = keys[nth % keys.size].frame
        track = track.shifted([from], frame - from) else track
      }
    }
  }

  track
}

test "changing either end of a half moves no frame by more than twice as much" (
  curve: Curve,
  distance: i8,
  cut: Cut,
  tweaks: [Tweak; 4],
) {
  for done in 0..=tweaks.size {
    before = tweaked(curve, distance, cut, tweaks[..done])
    for key in before.keys {
      for change in [-400.0, -1.0, 0.1, 30.0] {
        var after = copy before
        after.set_value(key.frame, key.value + change)
        expect every frame in 0..=40 {
          after.value_at(frame).is_near(before.value_at(frame), 2.0 * change.abs())
        }
      }
    }
  }
}

test "halves that take twice as long pass through the same values" (
  curve: Curve,
  distance: i8,
  cut: Cut,
  tweaks: [Tweak; 4],
) {
  for done in 0..=tweaks.size {
    before = tweaked(curve, distance, cut, tweaks[..done])
    var after = copy before
    for key in reverse before.keys { after = try after.shifted([key.frame], key.frame) }

    // Where a curve is vertical, rounding in its time shows in its value.
    expect every frame in 0..=40 {
      after.value_at(2 * frame).is_near(before.value_at(frame), 0.1)
    }
  }
}

test "a half that neither overshoots nor winds up is stretched in proportion" (
  handles: [Time; 4],
  cut: Cut,
  ends: (i8, i8),
) {
  var before =
    track_of([(0, 0.0), (30, 400.0)], curve: Curve(handles[0], handles[1], handles[2], handles[3]))
  before.add_key(cut)
  var after = copy before
  after.set_value(0, F64(ends.0))
  after.set_value(30, F64(ends.1))

  middle = before.value_at(cut)
  for frame in 0..=30 {
    end: Frame = if frame < cut { 0 } else { 30 }
    share = (before.value_at(frame) - middle) / (before.value_at(end) - middle)
    expect after.value_at(frame).is_near(middle + share * (after.value_at(end) - middle), 0.01)
  }
}

test "edited halves make the same motion in other units, and after they're saved" (
  curve: Curve,
  distance: i8,
  cut: Cut,
  tweaks: [Tweak; 6],
) {
  before = tweaked(curve, distance, cut, tweaks)
  after =
    json.decode<Track>(json.encode(try before.converted(Conversion { times: 0.3, plus: 70.1 })))
  for frame in 0..=40 {
    expect after.value_at(frame).is_near(before.value_at(frame) * 0.3 + 70.1, 1e-6)
  }
}

test "a mirrored track shows its frames in the opposite order, however it's split and edited" (
  curve: Curve,
  distance: i8,
  cut: Cut,
  tweaks: [Tweak; 6],
) {
  for done in 0..=tweaks.size {
    before = tweaked(curve, distance, cut, tweaks[..done])
    after = before.mirrored(0, 40)
    again = after.mirrored(0, 40)
    expect pinned(again) == pinned(before)

    // Where a curve is vertical, rounding in its time shows in its value.
    for frame in 0..=40 {
      expect after.value_at(40 - frame).is_near(before.value_at(frame), 0.1)
      expect again.value_at(frame).is_near(before.value_at(frame), 0.1)
    }
  }
}

test "an edited half that's mirrored twice is just as it was" {
  var track = split_overshoot()
  track.set_value(30, 401.0)
  expect track.mirrored(0, 30).value_at(13).round_to(1) == 440.2
  expect track.mirrored(0, 30).mirrored(0, 30) == track
}

test "mirroring doesn't round the handles of an edited half that's vertical" {
  before = tweaked(Curve(1.0, -4.0, 0.0, 10.0), -87, 1, [:nudge(1, 1), :split(2)])
  expect before.mirrored(0, 40).value_at(25).is_near(before.value_at(15), 0.05)
}

test "a part that a file has run past its move can be mirrored" {
  text = json.encode(split_overshoot()).replace(`"end":30`, `"end":90`)
  track = json.decode<Track>(text)
  expect track != split_overshoot()
  expect track.mirrored(0, 30).value_at(13).is_near(track.value_at(17), 1e-6)
}

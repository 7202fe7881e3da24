import ./curve { Curve, Preset }
import ./move { Amount }
import ./sketches { Early }
import ./track { Cut, Tweak, pinned, split_overshoot, track_of, tweaked }

// Paces a track that runs from frame 0 to 30.
fn lasting(duration: u32, is_reversed: Bool = false) -> Warp {
  Warp { first: 0, last: 30, start: 0, duration, is_reversed }
}

fn edited_overshoot() -> Track {
  var track = split_overshoot()
  track.set_value(30, 401.0)
  track
}

fn played(track: Track) -> List<Amount> { List.filled_by(121, frame => track.value_at(frame)) }

test "a half rounds up, and reversing comes before rounding" {
  expect [0, 1, 2, 3, 30].map(frame => lasting(15).send(frame)) == [0, 1, 1, 2, 15]
  expect [0, 1, 2, 3, 30].map(frame => lasting(15, is_reversed: true).send(frame))
    == [15, 15, 14, 14, 0]
}

test "a keyframe that only splits a move takes its value on the new frame, or is dropped" {
  quick = lasting(15).apply(split_overshoot())
  expect quick.frames() == [0, 6, 15] and quick.value_at(6).round_to(1) == 412.1
  expect played(quick) == played(track_of([(0, 0.0), (15, 400.0)], curve: Preset.overshoot.curve))
  expect pinned(lasting(1).apply(split_overshoot())) == [(0, 0.0), (1, 400.0)]
}

test "an edited half keeps its keyframes and its bounce" {
  track = edited_overshoot()
  expect track.value_at(17).round_to(1) == 440.2
  back = lasting(30, is_reversed: true).apply(track)
  expect back.frames() == [0, 19, 30] and back.value_at(13).round_to(1) == 440.2
  expect lasting(60).apply(track).value_at(34).round_to(1) == 440.2
  expect lasting(1).apply(track) fails Misfit.crowded
}

test "a keyframe stays ordinary when its edited half is paced back to the length that it had" {
  longer = try split_overshoot().shifted([30], 1)
  paced = Warp { first: 0, last: 31, start: 0, duration: 30 }.apply(longer)
  expect pinned(paced) == pinned(split_overshoot())
  expect paced.value_at(17).round_to(1) == 439.1
  expect lasting(15).apply(paced).value_at(6) == longer.value_at(11)
}

test "the last frame can be reached, but not passed" {
  expect lasting(600).apply(split_overshoot()).frames() == [0, 220, 600]
  expect lasting(each<u32>(601, u32.max_value())).apply(split_overshoot()) fails Misfit.too_late
}

type Length = u32 where 1 <= it <= 80

test "a track is paced just as if the keyframes that split it had never been added" (
  curve: Curve,
  distance: i8,
  cut: Cut,
  tweaks: [Tweak; 4],
  cuts: [Early; 3],
  timing: (Early, Length, Bool),
) {
  warp = Warp { first: 0, last: 40, start: timing.0, duration: timing.1, is_reversed: timing.2 }
  plain = tweaked(curve, distance, cut, tweaks)
  inner = cuts.filter(frame => 0 < plain.passed_by(frame) < plain.keys.size)
  var split = copy plain
  for frame in inner { split.add_key(frame) }

  wanted = warp.apply(plain) catch _ {
    expect warp.apply(split) fails Misfit.crowded
    return
  }

  paced = warp.apply(split)
  expect Set.of(paced.frames().map(it => Int(it)))
    == Set.of(split.frames().map(it => warp.send(it)))
  expect pinned(paced.unsplit()) == pinned(wanted.unsplit())

  // Where a curve is vertical, rounding in its time shows in its value.
  expect every frame in 0..=120 { paced.value_at(frame).is_near(wanted.value_at(frame), 0.1) }
}

test "a track that's three times as long passes through the same values, either way round" (
  curve: Curve,
  distance: i8,
  cut: Cut,
  tweaks: [Tweak; 6],
  is_reversed: Bool,
) {
  before = tweaked(curve, distance, cut, tweaks)
  after = Warp { first: 0, last: 40, start: 0, duration: 120, is_reversed }.apply(before)
  expect after.keys.size == before.keys.size
  expect after.unsplit().keys.size == before.unsplit().keys.size
  for frame in 0..=40 {
    shown = if is_reversed { 40 - frame } else { frame }
    expect after.value_at(3 * shown).is_near(before.value_at(frame), 0.1)
  }
}

test "progress matches the known values of CSS's `ease`" {
  ease = Curve(0.25, 0.1, 0.25, 1.0)
  expect ease.progress(0.0) == 0.0 and ease.progress(1.0) == 1.0
  expect ease.progress(0.25).is_near(0.4085, 0.0001)
  expect ease.progress(0.5).is_near(0.8024, 0.0001)
  expect ease.progress(0.75).is_near(0.9605, 0.0001)
}

test "a stretch of a curve retraces it" {
  whole = each(Preset.all).curve
  (start, end) = each((0.0, 0.3), (0.3, 1.0), (0.1, 0.6))
  part = whole.arc(1.0).between(start, end).curve()
  for step in 0..=10 {
    share = F64(step) / 10.0
    retraced = blend(whole.progress(start), whole.progress(end), part.progress(share))
    expect retraced.is_near(whole.progress(blend(start, end, share)), 1e-6)
  }
}

expect Preset.linear.curve.arc(-70.0).between(0.2, 0.7).curve().css() == "linear"
expect Preset.wind_up.curve.css() == "cubic-bezier(0.36, 0, 0.66, -0.56)"

test "a curve is read with or without its name, if CSS would take it" {
  expect Curve.read("cubic-bezier(0.4, 0, 0.2, 1);") == Preset.standard.curve
  expect Curve.read(".4,0,.2,1") == Preset.standard.curve
  expect Curve.read(each("", "0, 0, 1", "1.2, 0, 1, 1", "0, x, 1, 1", "0, NaN, 1, 1")) is none
}

test "Overshoot and Wind up are each other's mirror, and any preset comes back" {
  expect Preset.overshoot.curve.mirrored() == Preset.wind_up.curve
  expect Preset.linear.curve.mirrored().css() == "linear"
  curve = each(Preset.all).curve
  expect curve.mirrored().mirrored() == curve
}

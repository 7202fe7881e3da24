part of regroup

// A layer's pose depends only on the layers that hold it.
proof fn outsiders_stay(before: Scene, after: Scene, id: Id, other: Id, frame: Frame) {
  require differ_only_in(before, after, id), before.has(other), not before.holds(id, other)
  decreases before.position(other) else 0
  claim identical(after.nested_pose(other, frame), before.nested_pose(other, frame))

  if before.parent(other) is some(parent) { outsiders_stay(before, after, id, parent, frame) }
}

proof fn pose_under_new_parent(before: Scene, after: Scene, id: Id, moved: Layer, frame: Frame) {
  require differ_only_in(before, after, id), before.can_nest(id, after.parent(id))
  require after.layer(id) is some(now) and identical(now, Layer { ..moved, depth: now.depth })

  claim identical(
    after.nested_pose(id, frame),
    before.nested_pose(after.parent(id), frame).holding(moved.pose_at(frame)),
  )

  if after.parent(id) is some(parent) { outsiders_stay(before, after, id, parent, frame) }
}

// Converting a position and a scale leaves both of a layer's edges in place, on one axis.
proof fn edges_stay(
  start: F64,
  percent: F64,
  side: F64,
  pivot: F64,
  from: F64,
  from_scale: F64,
  to: F64,
  to_scale: F64,
) {
  require start.abs() <= 2000.0, percent.abs() <= 2000.0
  require 1.0 <= side <= 4000.0, 0.0 <= pivot <= 4000.0
  require from.abs() <= 2000.0, 0.1 <= from_scale <= 10.0
  require to.abs() <= 2000.0, 0.1 <= to_scale <= 10.0

  spec ratio = from_scale / to_scale
  spec new_start = start * ratio + ((from - to) / to_scale + (ratio - 1.0) * pivot)
  spec new_percent = percent * ratio + 0.0
  spec edge = from + from_scale * (start + pivot * (1.0 - percent / 100.0))
  spec new_edge = to + to_scale * (new_start + pivot * (1.0 - new_percent / 100.0))
  spec far = edge + from_scale * (percent / 100.0) * side
  spec new_far = new_edge + to_scale * (new_percent / 100.0) * side
  claim (min(edge, far) - min(new_edge, new_far)).abs() <= 0.001
  claim ((edge - far).abs() - (new_edge - new_far).abs()).abs() <= 0.001

  span_stays(edge, far, new_edge, new_far)
}

// Every value of a track can be converted if the largest that it might hold can.
proof fn can_convert_within(track: Track, conversion: Conversion) {
  require track.is_within(2000.0)
  require 0.0 <= conversion.times <= 101.0, conversion.plus.abs() <= 5e5

  claim track.can_convert(conversion)
}

proof fn settled_value_is_converted(track: Track, conversion: Conversion, frame: Frame) {
  require track.is_within(2000.0), track.is_settled(frame)
  require 0.0 <= conversion.times <= 101.0, conversion.plus.abs() <= 5e5

  claim track.value_at(frame).abs() <= 2000.0
  claim track.converted(conversion) is some(converted)
    and identical(
      converted.value_at(frame),
      track.value_at(frame) * conversion.times + conversion.plus,
    )

  can_convert_within(track, conversion)
}

proof fn axis_is_bounded(pivot: F64, from: F64, from_scale: F64, to: F64, to_scale: F64) {
  require 0.0 <= pivot <= 4000.0
  require from.abs() <= 2000.0, 0.1 <= from_scale <= 10.0
  require to.abs() <= 2000.0, 0.1 <= to_scale <= 10.0

  claim 0.0 <= from_scale / to_scale <= 101.0
  claim ((from - to) / to_scale + (from_scale / to_scale - 1.0) * pivot).abs() <= 5e5
}

// These two say why converting an opacity can't take it out of range, whether or not it's capped.
proof fn fainter_stays_in_range(value: Amount, ratio: F64) {
  require 0.0 <= ratio < fainter_ratio

  claim -1e6 <= value * ratio + 0.0 <= 1e6
}

proof fn opacity_ratio_is_bounded(from: F64, to: F64) {
  require least_share <= from <= 1.0, least_share <= to <= 1.0

  claim 0.0 <= from / to <= 101.0
}

proof fn opacity_is_carried(track: Track, from: Pose, to: Pose) {
  require track.is_within(2000.0), from.opacity <= 1.0, to.opacity <= 1.0

  claim matched_opacity(track, from, to) is not none

  if from.opacity >= least_share and to.opacity >= least_share {
    conversion = Conversion { times: from.opacity / to.opacity }

    // A fade that isn't capped is small, and so is the ratio.
    opacity_ratio_is_bounded(from.opacity, to.opacity)
    can_convert_within(track, conversion)
    prove every value: Amount {
      if conversion.times < fainter_ratio { conversion.apply(value) is not none }
    } by {
      // One that's capped is only ever made fainter.
      fainter_stays_in_range(value, conversion.times)
    }
  }
}

// An area is given by its nearer edge and its length, whichever way round its edges are.
proof fn span_stays(edge: F64, far: F64, new_edge: F64, new_far: F64) {
  require edge.abs() <= 1e7, new_edge.abs() <= 1e7, far.abs() <= 1e8, new_far.abs() <= 1e8
  require (edge - new_edge).abs() <= 1e-4, (far - new_far).abs() <= 1e-4

  claim (min(edge, far) - min(new_edge, new_far)).abs() <= 0.001
  claim ((edge - far).abs() - (new_edge - new_far).abs()).abs() <= 0.001
}

spec fn is_carried_in_place(layer: Layer, from: Pose, to: Pose, frame: Frame) -> Bool {
  carried(layer, from, to) is some(moved)
    and layer.area(from.holding(layer.pose_at(frame)))
      .is_near(moved.area(to.holding(moved.pose_at(frame))), 0.001)
}

proof fn carrying_keeps_place(layer: Layer, from: Pose, to: Pose, frame: Frame) {
  require is_usual_layer(layer, frame), is_usual_pose(from), is_usual_pose(to)

  claim is_carried_in_place(layer, from, to, frame)

  ratio = from.scale / to.scale
  offset = to.inward(Point { x: from.x, y: from.y })
  (width, height) = (F64(layer.look.width), F64(layer.look.height))
  pivot = layer.pivot()
  axis_is_bounded(pivot.x, from.x, from.scale, to.x, to.scale)
  axis_is_bounded(pivot.y, from.y, from.scale, to.y, to.scale)
  settled_value_is_converted(layer.track(:x), along_axis(offset.x, ratio, pivot.x), frame)
  settled_value_is_converted(layer.track(:y), along_axis(offset.y, ratio, pivot.y), frame)
  settled_value_is_converted(layer.track(:scale), Conversion { times: ratio }, frame)
  opacity_is_carried(layer.track(:opacity), from, to)

  percent = layer.scale.value_at(frame)
  edges_stay(layer.x.value_at(frame), percent, width, pivot.x, from.x, from.scale, to.x, to.scale)
  edges_stay(layer.y.value_at(frame), percent, height, pivot.y, from.y, from.scale, to.y, to.scale)
}

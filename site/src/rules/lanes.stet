// What the timeline shows: its rows, and the marks on its ruler.
import ./layer { Id, Layer, Property }
import ./move { Frame, FrameCount }
import ./numbers { short }
import ./retime { Pin, pins_of }
import ./scene { Scene }
import ./track { Track }

// A row for one property, or with none, for all of a layer's at once.
pub data Lane { layer: Layer, property: Property? }

// Each animated layer has a lane. The selected one has another for each property.
pub fn lanes(scene: Scene, selected: Id?) -> List<Lane> {
  var found = List<Lane>()
  for layer in scene.layers {
    if layer.is_animated() or layer.id == selected { found.push(Lane { layer, property: none }) }
    if layer.id == selected {
      found.append(Property.all.map(property => Lane { layer, property }))
    }
  }

  found
}

pub fn Lane.name(self) -> Text {
  if @property is some(property) { "{@layer.name} {property.label}" } else { @layer.name }
}

pub fn Lane.frames(self) -> List<Frame> {
  if @property is some(property) { @layer.track(property).frames() } else { @layer.key_frames() }
}

pub fn Lane.pins(self, from: Frame, to: Frame) -> List<Pin> {
  pins_of(@layer)
    .filter(pin => from <= pin.frame <= to and pin.property == (@property else pin.property))
}

// A property has a bar between each two keyframes, and a layer has one across them all.
pub fn Lane.bars(self) -> List<(Frame, Frame)> {
  frames = @frames()
  if frames.size < 2 { return [] }
  if @property is none { return [(frames[0], frames[frames.size - 1])] }
  List.filled_by(frames.size - 1, i => (frames[i], frames[i + 1]))
}

// The points of a track's graph. Across is in frames, and down is from 0 at its highest to 100.
pub fn graph(track: Track) -> Text {
  first = track.keys.first()?.frame else return ""
  last = track.keys.last()?.frame else first
  values = List.filled_by(last - first + 1, i => track.value_at(first + i))
  (low, high) = (values.min() else 0.0, values.max() else 0.0)
  heights = values.map(value => if high - low < 1e-6 {
    50.0
  } else {
    100.0 * (high - value) / (high - low)
  })

  List.filled_by(values.size, i => "{first + i},{short(heights[i], places: 1)}").join(" ")
}

// At most ten frames to label, all at round numbers of milliseconds.
pub fn ticks(length: FrameCount) -> List<Int> {
  step = [3, 6, 12, 30].first_where(frames => length <= frames * 10) else 60
  List.filled_by(length.ceil_div(step), i => i * step)
}

expect ticks(1) == [0] and ticks(31) == [0, 6, 12, 18, 24, 30] and ticks(600).size == 10

// Generated scenes, in which every size, origin, position, scale and opacity varies.
import ./curve { Curve, Preset }
import ./layer { Id, Layer, Look, Property }
import ./origin { Origin }
import ./regroup
import ./retime { Pin }
import ./scene { Place, Scene }
import ./stagger { Gap, Order, Rest, Stagger }
import ./track { Track, track_of }
import ./move { Amount }

pub const sketch_frames = 40

pub type Early = Int where 0 <= it <= sketch_frames

// The id of one of a sketched scene's layers.
pub type Pick = Int where 1 <= it <= 5

type Percent = Int where 0 <= it <= 100
type Level = Int where 0 <= it <= 4800
type Length = Int where 1 <= it <= 800
type Handle = Int where -100 <= it <= 200

// A curve's handles are in hundredths.
type Ease = preset(Preset) | handles(Percent, Handle, Percent, Handle)

// `level` says how far the value is through its property's range.
data Stop { frame: Early, level: Level, ease: Ease }

// Up to two moves, one after the other, and a keyframe that's added afterward.
pub data Motion { stops: [Stop; 3], cut: Early }

// A layer is on the stage unless `inside` is an earlier one.
pub data Sketch {
  inside: Pick,
  width: Length,
  height: Length,
  origin: Origin,
  motions: [Motion; 4],
}

// `moves` says which tracks have keyframes.
pub fn scene_of(sketches: [Sketch; 5], moves: fn(Id, Property) -> Bool) -> Scene {
  var scene = Scene()
  for i, sketch in sketches {
    id: Id = i + 1
    look = Look { width: sketch.width, height: sketch.height, origin: sketch.origin }
    var layer = Layer(:box, "Layer {id}", 0.0, 0.0, look)
    for property in Property.all {
      motion = sketch.motions[Int(property)]
      layer.track(property) = if moves(id, property) {
        motion.track(property)
      } else {
        Track(value_of(motion.stops[0].level, property))
      }
    }

    scene.add(layer, Place { parent: if sketch.inside < id { sketch.inside } else { none } })
  }

  scene
}

pub fn Motion.track(self, property: Property) -> Track {
  var track = track_of(@stops.map(stop => (stop.frame, value_of(stop.level, property))))
  for stop in @stops { track.set_curve(stop.frame, stop.curve()) }
  track.add_key(@cut)
  track
}

// Generated numbers lean toward 0, so that's full opacity.
fn value_of(level: Level, property: Property) -> Amount {
  match property {
    :x | :y => F64(level) / 3.0 - 800.0
    :scale => 50.0 + F64(level) / 32.0
    :opacity => 100.0 - F64(level) / 48.0
  }
}

fn Stop.curve(self) -> Curve {
  match @ease {
    :preset(preset) => preset.curve
    :handles(x1, y1, x2, y2) =>
      Curve(F64(x1) / 100.0, F64(y1) / 100.0, F64(x2) / 100.0, F64(y2) / 100.0)
  }
}

// Which of a track's keyframes is meant, counting round again if it has fewer.
type Nth = Int where 0 <= it <= 5

pub type Rework =
  | split(Property)
  | stretch(Property, Nth, Level)
  | retime(Property, Nth)
  | delete(Property, Nth)
  | stagger(Gap, Order, Rest)
  | reparent(Pick?)

// Each is done to one layer, on one frame.
pub type Reworks = [(Rework, Pick, Early); 6]

// A change that's refused is passed over, as it is on the page.
pub fn reworked(take scene: Scene, reworks: Reworks) -> Scene {
  for (rework, id, frame) in reworks {
    rework.apply(edit scene, id, frame) catch _ {}
  }

  scene
}

fn Rework.apply(self, edit scene: Scene, id: Id, frame: Early) {
  layer = scene.layer(id) else panic("no rework removes a layer")
  match self {
    :split(property) => scene.change_layer(id, it => it.track(property).add_key(frame))
    :stretch(property, nth, level) => if nth_pin(layer, property, nth) is some(pin) {
      scene.change_layer(id, it => it.set(property, pin.frame, value_of(level, property)))
    }
    :retime(property, nth) => if nth_pin(layer, property, nth) is some(pin) {
      retime.shift(edit scene, [pin], frame - pin.frame)
    }
    :delete(property, nth) => if nth_pin(layer, property, nth) is some(pin) {
      retime.remove(edit scene, [pin])
    }
    :stagger(gap, order, rest) => Stagger { model: id, gap, order, rest }.apply(edit scene)
    :reparent(parent) => regroup.reparent(edit scene, id, Place { parent }, frame)
  }
}

fn nth_pin(layer: Layer, property: Property, nth: Nth) -> Pin? {
  frames = layer.track(property).frames()
  if frames.is_empty() { return none }
  Pin { layer: layer.id, property, frame: frames[nth % frames.size] }
}

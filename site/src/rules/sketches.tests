// Generated scenes, in which every size, position, scale and opacity varies.
import ./curve { Curve, Preset }
import ./layer { Id, Layer, Look, Property }
import ./scene { Place, Scene }
import ./track { Track, track_of }
import ./move { Amount }

pub const sketch_frames = 40

pub type Early = Int where 0 <= it <= sketch_frames

// The id of one of a sketched scene's layers.
pub type Pick = Int where 1 <= it <= 5

type Percent = Int where 0 <= it <= 100
type Level = Int where 0 <= it <= 4800
type Length = Int where 1 <= it <= 800
type Handle = Int where -100 <= it <= 200

// A curve's handles are in hundredths.
type Ease = preset(Preset) | handles(Percent, Handle, Percent, Handle)

// `level` says how far the value is through its property's range.
data Stop { frame: Early, level: Level, ease: Ease }

// Up to two moves, one after the other, and a keyframe that's added afterward.
pub data Motion { stops: [Stop; 3], cut: Early }

// A layer is on the stage unless `inside` is an earlier one.
pub data Sketch { inside: Pick, width: Length, height: Length, motions: [Motion; 4] }

// `moves` says which tracks have keyframes.
pub fn scene_of(sketches: [Sketch; 5], moves: fn(Id, Property) -> Bool) -> Scene {
  var scene = Scene()
  for i, sketch in sketches {
    id: Id = i + 1
    var layer =
      Layer(:box, "Layer {id}", 0.0, 0.0, Look { width: sketch.width, height: sketch.height })
    for property in Property.all {
      motion = sketch.motions[Int(property)]
      layer.track(property) = if moves(id, property) {
        motion.track(property)
      } else {
        Track(motion.stops[0].value(property))
      }
    }

    scene.add(layer, Place { parent: if sketch.inside < id { sketch.inside } else { none } })
  }

  scene
}

pub fn Motion.track(self, property: Property) -> Track {
  var track = track_of(@stops.map(stop => (stop.frame, stop.value(property))))
  for stop in @stops { track.set_curve(stop.frame, stop.curve()) }
  track.add_key(@cut)
  track
}

// Generated numbers lean toward 0, so that's full opacity.
fn Stop.value(self, property: Property) -> Amount {
  match property {
    :x | :y => F64(@level) / 3.0 - 800.0
    :scale => 50.0 + F64(@level) / 32.0
    :opacity => 100.0 - F64(@level) / 48.0
  }
}

fn Stop.curve(self) -> Curve {
  match @ease {
    :preset(preset) => preset.curve
    :handles(x1, y1, x2, y2) =>
      Curve(F64(x1) / 100.0, F64(y1) / 100.0, F64(x2) / 100.0, F64(y2) / 100.0)
  }
}

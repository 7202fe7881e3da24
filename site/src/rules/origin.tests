import ./layer { Layer, Look }
import ./move { Frame }
import ./numbers { short }
import ./pose { Point }
import ./scene { Scene }
import ./sketches { Early, Pick, Sketch, scene_of, sketch_frames }
import ./track { track_of }

// It's 200 by 240, at (100, 100), and grows evenly from half its size in 12 frames.
pub fn menu(origin: Origin) -> Scene {
  var scene = Scene()
  layer = Layer(:box, "Menu", 100.0, 100.0, Look { width: 200, height: 240, origin })
  scene.add(Layer { ..layer, scale: track_of([(0, 50.0), (12, 100.0)]) })
  scene
}

fn corner_of_menu(origin: Origin, frame: Frame) -> Text {
  pose = menu(origin).pose_at(1, frame)
  "{short(pose.x)} {short(pose.y)}"
}

test corner_of_menu {
  :center, 0       => "150 160"
  :center, 6       => "125 130"
  :top_left, 0     => "100 100"
  :top_left, 6     => "100 100"
  :top, 0          => "150 100"
  :top, 6          => "125 100"
  :right, 0        => "200 160"
  :right, 6        => "150 130"
  :bottom_right, 0 => "200 220"
  :bottom_right, 6 => "150 160"
}

expect corner_of_menu(each(Origin.all), 12) == "100 100"

// The point that a layer's origin names, in its own pixels. This goes by the label's words alone.
pub fn named_point(layer: Layer) -> Point {
  words = layer.look.origin.label.lower_ascii()
  (width, height) = (F64(layer.look.width), F64(layer.look.height))
  Point {
    x: if words.contains("left") {
      0.0
    } else if words.contains("right") {
      width
    } else {
      width / 2.0
    },
    y: if words.contains("top") {
      0.0
    } else if words.contains("bottom") {
      height
    } else {
      height / 2.0
    },
  }
}

test "while only a layer's scale changes, its origin stays on the same point of the stage" (
  sketches: [Sketch; 5],
  pick: Pick,
) {
  scene = scene_of(sketches, (id, property) => id == pick and property == :scale)
  layer = try scene.layer(pick)
  point = named_point(layer)
  at_full_size = Point { x: layer.x.still + point.x, y: layer.y.still + point.y }
  wanted = scene.pose_at(scene.parent(pick), 0).outward(at_full_size)
  for frame in 0..=sketch_frames {
    expect scene.pose_at(pick, frame).outward(point).distance_to(wanted) < 1e-6
  }
}

test "with Center, a layer has exactly the pose that it had before there were origins" (
  sketches: [Sketch; 5],
  frame: Early,
) {
  for sketched in scene_of(sketches, (_, _) => true).layers {
    layer = Layer { ..sketched, look: Look { ..sketched.look, origin: :center } }
    (pose, shrink) = (layer.pose_at(frame), 1.0 - layer.shown_at(:scale, frame) / 100.0)
    expect pose.x == layer.shown_at(:x, frame) + F64(layer.look.width) * shrink / 2.0
    expect pose.y == layer.shown_at(:y, frame) + F64(layer.look.height) * shrink / 2.0
  }
}

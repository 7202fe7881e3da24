// Tries the editing rules together, in any order.
import json
import ./curve { Curve }
import ./examples { Example }
import ./layer { Id, Property }
import ./pace { Pace }
import ./regroup
import ./retime { Pin }
import ./scene { Place, Scene }
import ./sketches { Early }
import ./stagger { Gap, Order, Stagger }
import ./stylesheet

type Nudge = Int where -12 <= it <= 12

// These are the ids of the example's backdrop, its sheet and what's in that.
type Pick = Int where 10 <= it <= 18

type Edit =
  | add_key(Property)
  | remove_key(Property)
  | set(Property, i16)
  | bend(Property, Curve)
  | shift(Property, Nudge)
  | reparent(Pick?)
  | stagger(Gap, Order)
  | pace(u8, Bool)
  | group
  | ungroup
  | duplicate
  | remove

fn apply(edit scene: Scene, change: Edit, id: Id, frame: Early) {
  match change {
    :add_key(property) => scene.change_layer(id, it => it.track(property).add_key(frame))
    :remove_key(property) => retime.remove(edit scene, [Pin { layer: id, property, frame }])
    :set(property, value) => scene.change_layer(id, it => it.set(property, frame, F64(value)))
    :bend(property, curve) =>
      scene.change_layer(id, it => it.track(property).set_curve(frame, curve))
    :shift(property, by) => _ = retime.shift(edit scene, [Pin { layer: id, property, frame }], by)
    :reparent(parent) => regroup.reparent(edit scene, id, Place { parent }, frame)
    :stagger(gap, order) => Stagger { model: id, gap, order }.apply(edit scene)
    :pace(duration, is_reversed) =>
      Pace { cover: :branch(id), start: frame, duration, is_reversed }.apply(edit scene)
    :group => _ = regroup.group(edit scene, id, frame)
    :ungroup => regroup.ungroup(edit scene, id, frame)
    :duplicate => _ = scene.duplicate(id)
    :remove => scene.remove(id)
  }
}

test "after any edits, a scene can be saved and handed off" (edits: [(Edit, Pick, Early); 12]) {
  var scene = Example.sheet.scene()
  for (change, id, frame) in edits {
    before = copy scene
    apply(edit scene, change, id, frame) catch _ { expect scene == before }
  }

  expect json.try_decode<Scene>(json.encode(scene)) == scene
  expect not stylesheet.write(scene).contains("NaN")
}

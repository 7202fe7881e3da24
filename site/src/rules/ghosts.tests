import ./scene { Place, box }
import ./track { track_of }

test "a moving group's contents have ghosts, but not what rides along in them" {
  var scene = Scene()
  group = scene.add(Layer { ..box("group"), kind: :group, x: track_of([(0, 0.0), (10, 100.0)]) })
  card = scene.add(box("card", x: 5.0), Place { parent: group })
  scene.add(box("chip"), Place { parent: card })
  expect ghosts(scene, 4).map(ghost => (ghost.layer, ghost.offset, ghost.pose.x.round()))
    == [(card, 9, 105.0), (card, 6, 105.0), (card, -3, 15.0), (card, 3, 75.0)]
  expect ghosts(scene, 19) == []
}

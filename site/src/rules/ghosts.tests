import ./scene { box }
import ./track { track_of }

test "there are ghosts only near a move, and none from before the first frame" {
  card = Layer { ..box("card"), x: track_of([(0, 0.0), (10, 100.0)]) }
  expect ghosts(card, 4).map(ghost => (ghost.offset, ghost.pose.x.round()))
    == [(9, 100.0), (6, 100.0), (-3, 10.0), (3, 70.0)]
  expect ghosts(card, 19) == []
}

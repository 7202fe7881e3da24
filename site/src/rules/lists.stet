// Finds the staggered lists that Pace has to keep even.
import ./layer { Id, Layer, Property }
import ./move { Frame, FrameCount }
import ./scene { Scene }

// An item's place in its list, in gaps from the earliest item and from the latest.
pub data Rank { gap: FrameCount = 1, from_first: Frame = 0, from_last: Frame = 0 }

// What the items of a list share. Each property's frames are counted from where the item begins.
data Shape { parent: Id?, frames: List<List<Int>> }

// Gives a rank to each of these layers that's in a list, going by just these properties.
pub fn ranks(scene: Scene, layers: [Layer], properties: [Property]) -> Map<Id, Rank> {
  var alike = Map<Shape, List<(Id, Frame)>>()
  for layer in layers {
    frames = properties.map(property => layer.track(property).unsplit().frames())
    begin = frames.filter_map(it => it.first()).min() else continue
    shape = Shape {
      parent: scene.parent(layer.id),
      frames: frames.map(own => own.map(it => it - begin)),
    }

    alike.get_or_insert(shape, []).push((layer.id, begin))
  }

  var found = Map<Id, Rank>()
  for _, items in alike {
    begins = Set.of(items.map(item => item.1)).keys().sorted()
    gap = even_gap(begins) else continue
    for (id, begin) in items {
      turn = (begin - begins[0]) / gap
      found[id] = Rank { gap, from_first: turn, from_last: begins.size - 1 - turn }
    }
  }

  found
}

// The gap between three or more frames that are in order, if they're evenly spaced.
fn even_gap(frames: [Frame]) -> FrameCount? {
  if frames.size < 3 { return none }
  gap = frames[1] - frames[0]
  if any i in 2..frames.size { frames[i] - frames[i - 1] != gap } { return none }
  FrameCount.of(gap)
}

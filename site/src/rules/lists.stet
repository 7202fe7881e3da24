// Finds the staggered lists that Pace has to keep even, and how long each layer waits for them.
import ./layer { Id, Layer, Property }
import ./move { Frame, FrameCount }
import ./scene { Scene }
import ./warp { Delay, Warp }

// An item of a list. It begins on `begin` once any reversing has been done, and on `paced` in the
// end.
data Item { depth: Size, begin: Int, paced: Int, delay: Delay }

// Gives a delay to each of these layers that has keyframes, going by just these properties. The
// layers are in the scene's order, and `plain` has no delay.
pub fn delays(
  scene: Scene,
  layers: [Layer],
  properties: [Property],
  plain: Warp,
) -> Map<Id, Delay> {
  ranked = ranks(scene, layers, properties)
  var found = Map<Id, Delay>(), around = List<Item>()
  for layer in layers {
    around.retain(item => item.depth < layer.depth)
    frames = properties.flat_map(property => layer.track(property).frames())
    begin = frames.map(frame => plain.turned(frame)).min() else continue
    rank = ranked.get(layer.id) else Rank {}
    turn = if plain.is_reversed { rank.from_last } else { rank.from_first }

    // A list goes by its earliest item, so that all its items share one delay and it stays even.
    shared = delay_inside(around, begin - turn * rank.gap, plain)
    delay = Delay {
      lead: shared.lead + turn * rank.gap,
      wait: shared.wait + turn * max(plain.scaled(rank.gap), 1),
    }

    found[layer.id] = delay
    if ranked.has(layer.id) {
      paced = Warp { ..plain, delay }.stretched(begin)
      around.push(Item { depth: layer.depth, begin, paced, delay })
    }
  }

  found
}

// The delay of a layer or a list that's inside these items, of which the outermost is first.
fn delay_inside(around: [Item], begin: Int, plain: Warp) -> Delay {
  // What didn't begin before an item still doesn't.
  claim every item in around {
    if item.begin <= begin {
      item.paced <= Warp { ..plain, delay: result }.stretched(begin)
    }
  }

  host = around.last_where(item => begin - item.delay.lead >= plain.first)
  delay = host?.delay else Delay {}

  // If it begins before its host, rounding the host's gap can put it before an outer item too.
  paced = Warp { ..plain, delay }.stretched(begin)
  earliest = around.filter(item => item.begin <= begin).map(item => item.paced).max() else paced
  Delay { ..delay, wait: delay.wait + max(earliest - paced, 0) }
}

// An item's place in its list, in gaps from the earliest item and from the latest.
data Rank { gap: FrameCount = 1, from_first: Frame = 0, from_last: Frame = 0 }

// What the items of a list share. Each property's frames are counted from where the item begins.
data Shape { parent: Id?, frames: List<List<Int>> }

// Gives a rank to each of these layers that's in a list, going by just these properties.
fn ranks(scene: Scene, layers: [Layer], properties: [Property]) -> Map<Id, Rank> {
  var alike = Map<Shape, List<(Id, Frame)>>()
  for layer in layers {
    frames = properties.map(property => layer.track(property).unsplit().frames())
    begin = frames.filter_map(it => it.first()).min() else continue
    shape = Shape {
      parent: scene.parent(layer.id),
      frames: frames.map(own => own.map(it => it - begin)),
    }

    alike.get_or_insert(shape, []).push((layer.id, begin))
  }

  var found = Map<Id, Rank>()
  for _, items in alike {
    begins = Set.of(items.map(item => item.1)).keys().sorted()
    gap = even_gap(begins) else continue
    for (id, begin) in items {
      turn = (begin - begins[0]) / gap
      found[id] = Rank { gap, from_first: turn, from_last: begins.size - 1 - turn }
    }
  }

  found
}

// The gap between three or more frames that are in order, if they're evenly spaced.
fn even_gap(frames: [Frame]) -> FrameCount? {
  if frames.size < 3 { return none }
  gap = frames[1] - frames[0]
  if any i in 2..frames.size { frames[i] - frames[i - 1] != gap } { return none }
  FrameCount.of(gap)
}

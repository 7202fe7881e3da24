// Pace's rules for staggered lists, under the names that README.md gives them. Reversing comes
// first, so every frame here is as it is after that, and before any stretching.
import ./layer { Id, Layer, Property }
import ./move { FrameCount }
import ./scene { Scene }
import ./warp { Delay, Warp }

// When a layer's covered keyframes begin, and how they go on from there.
data Timing { begin: Int, shape: Shape }

// What the items of a list share. Each property's frames are counted from where the item begins.
data Shape { parent: Id?, frames: List<List<Int>> }

// An item begins `turn` gaps after the earliest in its list.
data Rank { gap: FrameCount, turn: Size }

// An item that has been given its delay, and so will begin on `paced_begin`.
data Item { depth: Size, begin: Int, delay: Delay, paced_begin: Int }

// Gives a delay to each of these layers that has keyframes, going by just these properties. The
// layers are in the scene's order, so an item comes before its contents.
pub fn delays(
  scene: Scene,
  layers: [Layer],
  properties: [Property],
  undelayed: Warp,
) -> Map<Id, Delay> {
  timings = timings_of(scene, layers, properties, undelayed)
  ranks = ranks_of(timings)
  var found = Map<Id, Delay>(), around = List<Item>()
  for layer in layers {
    around.retain(item => item.depth < layer.depth)
    begin = timings.get(layer.id)?.begin else continue
    if ranks.get(layer.id) is some(rank) {
      delay = delay_in_list(around, begin, rank, undelayed)
      paced_begin = Warp { ..undelayed, delay }.stretched(begin)
      around.push(Item { depth: layer.depth, begin, delay, paced_begin })
      found[layer.id] = delay
    } else {
      found[layer.id] = delay_inside(around, begin, undelayed)
    }
  }

  found
}

// "A list stays even." Each item is stretched as the earliest is, and follows it by as many gaps as
// before.
fn delay_in_list(around: [Item], begin: Int, rank: Rank, undelayed: Warp) -> Delay {
  lead = rank.turn * rank.gap
  wait = rank.turn * max(undelayed.scaled(rank.gap), 1)
  of_earliest = delay_inside(around, begin - lead, undelayed)
  Delay { lead: of_earliest.lead + lead, wait: of_earliest.wait + wait }
}

// The delay of a layer or a list that's inside these items, of which the outermost is first.
fn delay_inside(around: [Item], begin: Int, undelayed: Warp) -> Delay {
  // What didn't begin before an item still doesn't.
  claim every item in around {
    if item.begin <= begin {
      item.paced_begin <= Warp { ..undelayed, delay: result }.stretched(begin)
    }
  }

  // "Contents wait for their item," or for the nearest that doesn't take them before the span.
  awaited = around.last_where(item => begin - item.delay.lead >= undelayed.first)
  delay = awaited?.delay else Delay {}

  // "Contents don't overtake an item," as rounding the gap of an inner one could make them do.
  paced_begin = Warp { ..undelayed, delay }.stretched(begin)
  followed = around.filter(item => item.begin <= begin)
  soonest = followed.map(item => item.paced_begin).max() else paced_begin
  Delay { ..delay, wait: delay.wait + max(soonest - paced_begin, 0) }
}

// A keyframe that only splits a move has no say.
fn timings_of(
  scene: Scene,
  layers: [Layer],
  properties: [Property],
  warp: Warp,
) -> Map<Id, Timing> {
  var found = Map<Id, Timing>()
  for layer in layers {
    frames = properties.map(property => {
      layer.track(property).unsplit().frames().map(frame => warp.after_reversing(frame))
    })

    begin = frames.filter_map(own => own.min()).min() else continue
    shape = Shape {
      parent: scene.parent(layer.id),
      frames: frames.map(own => own.map(frame => frame - begin)),
    }

    found[layer.id] = Timing { begin, shape }
  }

  found
}

// Gives a rank to each layer that's in a list. That's all those of one shape, if they begin on
// three or more evenly spaced frames.
fn ranks_of(timings: Map<Id, Timing>) -> Map<Id, Rank> {
  var alike = Map<Shape, List<(Id, Int)>>()
  for id, timing in timings {
    alike.get_or_insert(timing.shape, []).push((id, timing.begin))
  }

  var found = Map<Id, Rank>()
  for _, items in alike {
    begins = Set.of(items.map(item => item.1)).keys().sorted()
    gap = even_gap(begins) else continue
    for (id, begin) in items { found[id] = Rank { gap, turn: (begin - begins[0]) / gap } }
  }

  found
}

// The gap between three or more frames that are in order, if they're evenly spaced.
fn even_gap(frames: [Int]) -> FrameCount? {
  if frames.size < 3 { return none }
  gap = frames[1] - frames[0]
  if any i in 2..frames.size { frames[i] - frames[i - 1] != gap } { return none }
  FrameCount.of(gap)
}

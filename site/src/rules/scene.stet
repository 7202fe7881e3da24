// The document: nested layers, and how long they play for.
import json { Json }
import ./layer { Id, Layer, Property }
import ./move { Frame, FrameCount }
import ./pose { Area, Pose }

pub const stage_width = 800.0
pub const stage_height = 500.0
pub const most_layers = 300

// A layer on the stage is at level 1.
pub const most_levels = 100

// The layers are listed as an outline is, each followed by those inside it, so none can be inside
// itself. That's also the order in which they're painted.
pub type Scene { pub frames: FrameCount = 60, pub readonly layers: List<Layer> }
  claim @layers.size <= most_layers
  claim every i, layer in @layers {
    layer.depth <= (if i == 0 { 0 } else { @layers[i - 1].depth + 1 })
  }
  // allow(slow-guard): The first claim keeps the list short.
  claim every later in 0..@layers.size {
    every earlier in 0..later { @layers[earlier].id != @layers[later].id }
  }

pub Scene is Json

// A place in the outline. With no `parent` it's on the stage, and with no `before` it's last.
pub data Place { parent: Id? = none, before: Id? = none }

// Why a change wasn't made, in words for the person who asked for it.
pub data Refusal { reason: Text }

pub const gone = Refusal { reason: "That layer is no longer there." }
pub const too_deep = Refusal { reason: "Layers can nest at most {most_levels} levels deep." }

pub fn Scene.new() -> Scene { Scene { layers: [] } }

// The scene runs for as long as it was asked to, and at least until its last keyframe.
pub fn Scene.length(self) -> FrameCount { max(@frames, @key_frames().max() else 0) }

pub fn Scene.set_length(edit self, frames: FrameCount) {
  last = @key_frames().max() else 0
  if frames < last {
    fail Refusal { reason: "There are keyframes up to frame {last}." }
  }

  @frames = frames
}

pub fn Scene.key_frames(self) -> List<Frame> { @layers.flat_map(layer => layer.key_frames()) }

// This isn't a claim on the type, since an older version may have saved a deeper scene in the
// browser, and that has to go on opening.
pub fn Scene.is_too_deep(self) -> Bool { @layers.any(layer => layer.depth >= most_levels) }

pub fn Scene.position(self, id: Id) -> Size? {
  claim if result is some(at) { at < @layers.size and @layers[at].id == id }
  claim every i, layer in @layers {
    if layer.id == id { result == i }
  }

  @layers.find_where(layer => layer.id == id)
}

pub spec fn Scene.has(self, id: Id) -> Bool { @position(id) is not none }

pub fn Scene.layer(self, id: Id) -> read Layer? { @layers.get(try @position(id)) }

// Whether the layer at `inner` is the one at `outer`, or is anywhere inside it.
spec fn encloses(layers: [Layer], outer: Int, inner: Int) -> Bool {
  0 <= outer <= inner < layers.size
    and every i in outer + 1..=inner { layers[i].depth > layers[outer].depth }
}

// Whether the layer at `inner` is directly inside the one at `outer`.
spec fn is_parent(layers: [Layer], outer: Int, inner: Int) -> Bool {
  encloses(layers, outer, inner) and layers[inner].depth == layers[outer].depth + 1
}

// Whether `inner` is the layer `outer`, or is anywhere inside it.
pub spec fn Scene.holds(self, outer: Id, inner: Id?) -> Bool {
  inner is some(id)
    and @position(outer) is some(from)
    and @position(id) is some(to)
    and encloses(@layers, from, to)
}

pub fn Scene.parent(self, id: Id) -> Id? {
  claim (result is not none) == (@position(id) is some(at) and @layers[at].depth > 0)
  claim if result is some(found) {
    @position(found) is some(outer) and @position(id) is some(at) and is_parent(@layers, outer, at)
  }

  at = try @position(id)
  @layers[..at].last_where(layer => layer.depth < @layers[at].depth)?.id
}

// Whether each of these layers is the parent of the next.
spec fn Scene.is_chain(self, ids: [Id]) -> Bool {
  every i in 1..ids.size { @parent(ids[i]) == ids[i - 1] }
}

// A layer and all that it's inside, from the outermost. The stage, which is none, has no lineage.
pub fn Scene.lineage(self, id: Id?) -> List<Id> {
  claim every layer in @layers { result.has(layer.id) == @holds(layer.id, id) }
  claim result.last() == id and @is_chain(result)
  claim if result.size > 0 { @parent(result[0]) is none }

  var ids = List<Id>(), next = id
  while next is some(current) {
    invariant every layer in @layers {
      (ids.has(layer.id) or @holds(layer.id, next)) == @holds(layer.id, id)
    }

    invariant if ids.size > 0 { ids.last() == id and @parent(ids[0]) == next } else { next == id }

    ids.insert(0, current)
    next = @parent(current)
  }

  ids
}

// Whether one layer is listed, and so painted, before another.
pub spec fn Scene.is_behind(self, back: Id, front: Id) -> Bool {
  @position(back) is some(earlier) and @position(front) is some(later) and earlier < later
}

pub fn Scene.children(self, parent: Id?) -> List<Layer> {
  claim every child in result {
    identical(@layer(child.id), some(child)) and @parent(child.id) == parent
  }

  claim every layer in @layers {
    if @parent(layer.id) == parent {
      any child in result { child.id == layer.id }
    }
  }

  claim every later in 0..result.size {
    every earlier in 0..later { @is_behind(result[earlier].id, result[later].id) }
  }

  (start, end, depth) = @inside(parent) else return []
  @layers[start..end].filter(layer => layer.depth == depth)
}

// Where a layer is now.
pub fn Scene.place(self, id: Id) -> Place {
  parent = @parent(id)
  siblings = @children(parent).map(sibling => sibling.id)
  Place { parent, before: siblings.get((siblings.find(id) else siblings.size) + 1) }
}

// The hindmost place in a parent at which a layer is still in front of all that it was in front of,
// or else the foremost. A group paints nothing, so it doesn't count.
pub fn Scene.nearest_place(self, id: Id, parent: Id?) -> Place {
  at = @position(id) else return Place { parent }
  behind = @layers[..at].find_last_where(layer => layer.kind != :group)
  in_front = if behind is some(last) { @layers[last + 1..] } else { @layers[..] }
  Place { parent, before: in_front.first_where(it => it.id != id and @parent(it.id) == parent)?.id }
}

// A layer's pose on the stage is its own, inside its parent's.
pub spec fn Scene.nested_pose(self, id: Id?, frame: Frame) -> Pose {
  decreases if id is some(own) and @position(own) is some(at) { at + 1 } else { 0 }

  found = id else return Pose {}
  layer = @layer(found) else return Pose {}
  @nested_pose(@parent(layer.id), frame).holding(layer.pose_at(frame))
}

pub fn Scene.pose_at(self, id: Id?, frame: Frame) -> Pose {
  claim identical(result, @nested_pose(id, frame))

  @pose_through(@lineage(id), frame)
}

// What a layer covers on the stage.
pub fn Scene.area_at(self, id: Id, frame: Frame) -> Area? { @layer(id)?.area(@pose_at(id, frame)) }

// The pose that comes of putting each of these layers inside the one before it.
pub fn Scene.pose_through(self, ids: [Id], frame: Frame) -> Pose {
  spec is_lineage = @is_chain(ids) and if ids.size > 0 { @parent(ids[0]) is none }
  claim if is_lineage { identical(result, @nested_pose(ids.last(), frame)) }

  var pose = Pose {}
  for at, id in ids {
    invariant if is_lineage { identical(pose, @nested_pose(ids[..at].last(), frame)) }

    if @layer(id) is some(layer) { pose = pose.holding(layer.pose_at(frame)) }
  }

  pose
}

// Whether two scenes differ in nothing but their layers' tracks.
pub spec fn Scene.is_like(self, other: Scene) -> Bool {
  @frames == other.frames and @layers.size == other.layers.size and every i, layer in @layers {
    layer.is_like(other.layers[i]) and layer.depth == other.layers[i].depth
  }
}

// Changes anything about a layer but its id and its place.
pub fn Scene.change_layer(edit self, id: Id, change: fn(edit Layer)) {
  claim @layers.size == old @layers.size
  claim every i, layer in old @layers { layer.id == id or identical(@layers[i], layer) }
  claim every other: Id { @position(other) == old @position(other) }
  claim every other: Id { @parent(other) == old @parent(other) }

  at = @position(id) else return
  var changed = copy @layers[at]
  change(edit changed)
  @layers[at] = Layer { ..changed, id, depth: @layers[at].depth }
}

// Returns the id that the layer was given.
pub fn Scene.add(edit self, layer: Layer, place: Place = Place {}) -> ignorable Id {
  claim if fails { identical(self, old self) }
  claim old @is_too_deep() or not @is_too_deep()

  id = @unused_ids(1)[0]
  @insert([Layer { ..layer, id }], place)
  id
}

// Puts a copy of a layer, with all that's in it, just after it. Returns the copy's id.
pub fn Scene.duplicate(edit self, id: Id) -> Id {
  claim old @is_too_deep() or not @is_too_deep()

  var copies = @branch(id) else fail gone
  ids = @unused_ids(copies.size)
  for i in 0..copies.size { copies[i].id = ids[i] }
  copies[0].name = @unused_name(copies[0].name)
  @insert(copies, @place(id))
  ids[0]
}

// Whether two scenes both have this layer, with the same name, look and keyframes.
pub spec fn Scene.shares(self, other: Scene, id: Id) -> Bool {
  @layer(id) is some(own)
    and other.layer(id) is some(theirs)
    and identical(own, Layer { ..theirs, depth: own.depth })
}

// Removes a layer, with all that's in it.
pub fn Scene.remove(edit self, id: Id) {
  claim @frames == old @frames
  claim every other: Id {
    @has(other) == (old @has(other) and not old @holds(id, other))
  }

  claim every other: Id {
    if @has(other) {
      @shares(old self, other) and @parent(other) == old @parent(other)
    }
  }

  at = @position(id) else return
  @layers.remove_range(at, @end_of(at))
}

// A layer can go on the stage, or into any layer that it doesn't hold, if that's not too deep.
pub spec fn Scene.can_nest(self, id: Id, parent: Id?) -> Bool {
  @position(id) is some(at)
    and (if parent is some(outer) { @has(outer) and not @holds(id, outer) })
    and every i, layer in @layers {
      if encloses(@layers, at, i) {
        @level(parent) + layer.depth - @layers[at].depth < most_levels
      }
    }
}

// The stage is at level 0.
spec fn Scene.level(self, id: Id?) -> Int {
  if id is some(own) and @position(own) is some(at) { @layers[at].depth + 1 } else { 0 }
}

// Moves a layer in the outline, and leaves its values alone. `regroup.reparent` converts them too.
pub fn Scene.relocate(edit self, id: Id, place: Place) {
  claim succeeds == old @can_nest(id, place.parent)
  claim old @is_too_deep() or not @is_too_deep()
  claim if fails { identical(self, old self) } else { @parent(id) == place.parent }
  claim @frames == old @frames
  claim every other: Id { @has(other) == old @has(other) }
  claim every other: Id {
    if @has(other) { @shares(old self, other) }
  }

  claim every other: Id { other == id or @parent(other) == old @parent(other) }

  if @lineage(place.parent).has(id) { fail Refusal { reason: "A layer can't go inside itself." } }
  branch = @branch(id) else fail gone
  var changed = self
  changed.remove(id)
  changed.insert(branch, place)
  self = changed
}

// Several layers may have one name, as each row's avatar does, so this gives the parent's too.
pub fn Scene.describe(self, layer: Layer) -> Text {
  parent = @parent(layer.id) else return layer.name
  "{layer.name}, in {@layer(parent)?.name else ""}"
}

// Numbers a name, so that "Box" gives "Box 1", and "Row 2" may give "Row 3".
pub fn Scene.unused_name(self, name: Str) -> Text {
  (start, last_word) = name.cut_last(' ')
  stem = if last_word?.parse_digits(10) is none { name } else { start }
  var number = 1
  while @layers.any(layer => layer.name == "{stem} {number}") { number += 1 }
  "{stem} {number}"
}

fn Scene.unused_ids(self, count: Size) -> List<Id> {
  claim every id in result { not @has(id) }
  claim every later in 0..result.size {
    every earlier in 0..later { result[earlier] < result[later] }
  }

  candidates: List<Id> = List.filled_by(@layers.size + count, i => i + 1)
  candidates.filter(id => @position(id) is none)
}

// The position just past the layer at `at` and all that's in it.
fn Scene.end_of(self, at: Size) -> Size {
  require at < @layers.size

  claim at < result <= @layers.size
  claim every i in at + 1..result { @layers[i].depth > @layers[at].depth }
  claim result == @layers.size or @layers[result].depth <= @layers[at].depth

  var end = at + 1
  while end < @layers.size and @layers[end].depth > @layers[at].depth { end += 1 }
  end
}

// A layer, and then all that's in it.
pub fn Scene.branch(self, id: Id) -> List<Layer>? {
  claim if result is some(layers) {
    every layer in layers { @holds(id, layer.id) }
  }

  at = try @position(id)
  @layers[at..@end_of(at)]
}

// Where a parent's contents start and end, and how deep its children are.
fn Scene.inside(self, parent: Id?) -> (Size, Size, Size)? {
  id = parent else return (0, @layers.size, 0)
  at = try @position(id)
  (at + 1, @end_of(at), @layers[at].depth + 1)
}

// Whether these are one layer and all that's in it.
spec fn is_branch(layers: [Layer]) -> Bool {
  encloses(layers, 0, layers.size - 1)
    and (every i in 1..layers.size { layers[i].depth <= layers[i - 1].depth + 1 })
    and every later in 0..layers.size {
      every earlier in 0..later { layers[earlier].id != layers[later].id }
    }
}

fn Scene.insert(edit self, branch: [Layer], place: Place) {
  proved require is_branch(branch)
  proved require every layer in branch { not @has(layer.id) }

  claim succeeds
    == (old @layers.size + branch.size <= most_layers
      and (every layer in branch {
        old @level(place.parent) + layer.depth - branch[0].depth < most_levels
      })
      and if place.parent is some(outer) { old @has(outer) })
  claim old @is_too_deep() or not @is_too_deep()
  claim @frames == old @frames
  claim if fails { identical(self, old self) } else { @parent(branch[0].id) == place.parent }
  claim every other: Id {
    if old @has(other) {
      @shares(old self, other) and @parent(other) == old @parent(other)
    }
  }

  claim every other: Id {
    if @has(other) {
      old @has(other) or any layer in branch { layer.id == other }
    }
  }

  claim if succeeds {
    every layer in branch {
      @layer(layer.id) is some(own) and identical(own, Layer { ..layer, depth: own.depth })
    }
  }

  claim if succeeds {
    every inner in 0..branch.size {
      every outer in 0..inner {
        if is_parent(branch, outer, inner) { @parent(branch[inner].id) == branch[outer].id }
      }
    }
  }

  if @layers.size + branch.size > most_layers {
    fail Refusal { reason: "A scene has room for {most_layers} layers." }
  }

  (start, end, depth) = @inside(place.parent) else fail gone
  next = @layers[start..end].find_where(layer => layer.id == place.before and layer.depth == depth)
  at = start + (next else end - start)
  indented = branch.map(layer => Layer { ..layer, depth: depth + layer.depth - branch[0].depth })
  if indented.any(layer => layer.depth >= most_levels) { fail too_deep }
  @layers = @layers[..at] + indented + @layers[at..]
}

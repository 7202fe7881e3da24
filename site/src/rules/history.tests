type Act = change | replace | undo | redo
type Recent = Size where 1 <= it <= 4

// Each scene is a number. The model forgets nothing, and lists the scenes that lead to the present.
test "Undo reaches every replaced scene and each of the latest, and Redo comes back" (
  acts: [Act; 40],
  recent: Recent,
) {
  var history = History<Int>.new(recent), scene = 0
  var line = [0].list(), replaced = Set<Int>()
  for i, act in acts {
    match act {
      :undo => _ = history.undo(edit scene)
      :redo => _ = history.redo(edit scene)
      :change | :replace => {
        history.record(Step { scene, is_replace: act == :replace })
        _ = replaced.swap_remove(scene)
        if act == :replace { replaced.add(scene) }
        line.retain(it => it <= scene)
        scene = i + 1
        line.push(scene)
      }
    }
  }

  while history.redo(edit scene) {}
  var reached: List<Int> = [scene]
  while history.undo(edit scene) { reached.insert(0, scene) }
  expect reached == line.filter(it => reached.has(it)) and reached.last() == line.last()
  expect line.all(it => reached.has(it) or not replaced.has(it))
  expect reached.count(it => not replaced.has(it)) <= recent + 1

  for later in reached[1..] { expect history.redo(edit scene) and scene == later }
  expect not history.can_redo()
}

test "the latest steps are taken back one at a time, and older ones only to a replaced scene" {
  var history = History<Int>.new(3), scene = 9, reached = List<Int>()
  for before in 0..9 {
    history.record(Step { scene: before, is_replace: before is 1 | 3 })
  }

  while history.undo(edit scene) { reached.push(scene) }
  expect reached == [8, 7, 6, 3, 1]
}

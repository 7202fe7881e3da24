import test_tabs { BoundingBox, BrowserTab, css, open_tab, wait }
import ./helpers {
  drawn, go_to, in_tree, is_inside, open_touch_screen, saved_scene, select, selected, store_scene,
  table_rows, transform_of,
}
import ./rules/examples { Example }
import ./rules/layer { Id, Layer }
import ./rules/scene { Place, Scene, box, named }
import ./rules/track { Track, track_of }

with test_tabs

fn is_same_box(a: BoundingBox, b: BoundingBox) -> Bool {
  [a.x - b.x, a.y - b.y, a.width - b.width, a.height - b.height].all(gap => gap.abs() < 0.05)
}

test "a layer that's dragged to a new parent stays where the browser drew it" {
  tab = open_tab("/")
  go_to(tab, 10)
  before = tab.bounding_box(css("[data-layer='Row 1'] > rect"))
  tab.drag(in_tree("Row 1"), in_tree("App"))
  expect is_inside(tab, "Row 1", "App")
  expect is_same_box(tab.bounding_box(css("[data-layer='Row 1'] > rect")), before)
  expect tab.is_visible("Row 1 stays in place at the playhead, and no longer follows People.")
}

test "grouping and ungrouping leave a layer where it was" {
  tab = open_tab("/")
  select(tab, "Title")
  expect tab.is_disabled("Ungroup")
  tab.press("ctrl+g")
  expect is_inside(tab, "Title", "Group 1") and selected(tab) == ["Group 1"]
  expect transform_of(tab, "Group 1") == "translate(24 22) scale(1)"
  expect transform_of(tab, "Title") == "translate(0 0) scale(1)"
  tab.click("Ungroup")
  expect is_inside(tab, "Title", "Dialog")
    and transform_of(tab, "Title") == "translate(24 22) scale(1)"
}

test "the tree's arrow keys don't move the playhead too, but Space plays after a click" {
  tab = open_tab("/")
  go_to(tab, 5)
  select(tab, "Row 1")
  tab.press_in(css("[role=tree]"), "left")
  expect tab.value("Frame") == "5"
  select(tab, "Row 2")
  tab.press("space")
  expect tab.is_visible("Pause")
}

// The boxes and labels, from the back to the front.
fn painted(scene: Scene) -> List<Id> {
  scene.layers.filter(layer => layer.kind != :group).map(layer => layer.id)
}

// How the scene would be painted with the layer at each place in this parent, from the back.
fn possible_orders(scene: Scene, id: Id, parent: Id?) -> List<List<Id>> {
  places = scene.children(parent).map(child => Place { parent, before: child.id })
  (places + [Place { parent }]).map(place => {
    var moved = copy scene
    moved.relocate(id, place)
    painted(moved)
  })
}

test "the Parent field keeps a layer over what it covered, and brings it no further forward" {
  set_time_limit(240s)
  var scene = Scene()
  scene.add(box("back"))
  pair = scene.add(Layer { ..box("pair"), kind: :group })
  panel = scene.add(box("panel"))
  for (name, parent) in [("a", pair), ("b", pair), ("c", panel), ("d", panel)] {
    scene.add(box(name), Place { parent })
  }

  scene.add(box("front"))
  tab = open_tab("/")
  store_scene(tab, scene)
  tab.press_in(css("[role=tree]"), "*")
  for layer in scene.layers.filter(it => it.kind == :box) {
    select(tab, layer.name)
    covered = painted(scene)[..try painted(scene).find(layer.id)]
    for (label, parent) in [("The stage", none), ("pair", some(pair)), ("panel", some(panel))] {
      if parent == layer.id or parent == scene.parent(layer.id) { continue }
      orders = possible_orders(scene, layer.id, parent)
      wanted = orders.first_where(order => {
        covered.all(id => order[..order.find(layer.id) else 0].has(id))
      })

      tab.type("Parent", label)
      saved = try saved_scene(tab)
      expect painted(saved) == (wanted else try orders.last())
      tab.click("Undo")
    }
  }
}

fn open_at(frame: Int, name: Str) -> BrowserTab {
  tab = open_touch_screen()
  go_to(tab, frame)
  select(tab, name)
  tab
}

test "stepping past the backdrop in the Parent field doesn't dim a layer" {
  tab = open_at(30, "Title")
  tab.press_in("Parent", "up")
  expect is_inside(tab, "Title", "Backdrop")
  tab.press("down")
  expect tab.value("Opacity") == "100"
  expect saved_scene(tab) == Example.dialog.scene() and tab.is_disabled("Undo")

  for _ in 0..2 { tab.press("up") }
  expect is_inside(tab, "Title", "Card 6")
  expect ["X", "Y", "Opacity"].map(field => tab.value(field)) == ["-292", "-210", "100"]
  tab.click("Undo")
  expect saved_scene(tab) == Example.dialog.scene() and tab.is_disabled("Undo")
}

test "any steps through the Parent field are the same as choosing the last, and take one Undo" {
  set_time_limit(240s)
  name = each("Title", "Row 2")
  tab = open_at(8, name)
  for keys in ["up up up", "down down up up", "home down", "end up home"] {
    tab.focus("Parent")
    for key in keys.words() { tab.press(key) }
    (stepped, chosen) = (saved_scene(tab), tab.value("Parent"))
    if stepped != Example.dialog.scene() { tab.click("Undo") }
    expect saved_scene(tab) == Example.dialog.scene() and tab.is_disabled("Undo")

    tab.type("Parent", chosen)
    expect saved_scene(tab) == stepped
    tab.press("ctrl+z")
  }
}

test "stepping back to the first parent keeps what could be redone" {
  tab = open_at(30, "Title")
  for key in ["shift+down", "ctrl+z"] { tab.press(key) }
  tab.press_in("Parent", "up")
  expect tab.is_disabled("Redo")
  tab.press("down")
  expect tab.is_visible("Title is back as it was.")
  tab.click("Redo")
  expect tab.value("Y") == "23"
}

type Interruption = leave | next_frame | duplicate_and_undo | undo_and_redo

test "after anything else, the Parent field begins a new step" {
  set_time_limit(240s)
  tab = open_at(30, "Title")
  tab.press_in("Parent", "up")
  match each(Interruption.all) {
    :leave => tab.press("tab")
    :next_frame => {
      tab.finger_down(css(".ruler"), 20.0, 11.0)
      tab.cancel_touch()
      expect tab.value("Frame") != "30" and tab.is_focused("Parent")
    }
    :duplicate_and_undo => for key in ["ctrl+d", "ctrl+z"] { tab.press(key) }
    :undo_and_redo => for key in ["ctrl+z", "ctrl+shift+z"] { tab.press(key) }
  }

  if selected(tab) != ["Title"] { select(tab, "Title") }
  tab.press_in("Parent", "up")
  expect is_inside(tab, "Title", "Card 6")
  tab.click("Undo")
  expect is_inside(tab, "Title", "Backdrop")
  tab.click("Undo")
  expect saved_scene(tab) == Example.dialog.scene()
}

test "the Parent field's next step doesn't erase what another tab did" {
  tab = open_at(30, "Title")
  tab.press_in("Parent", "up")
  var theirs = try saved_scene(tab)
  theirs.add(box("Theirs"))
  store_scene(tab, theirs)
  tab.press("up")
  expect is_inside(tab, "Title", "Card 6") and tab.count(drawn("Theirs")) == 1
}

test "a layer that the backdrop dims is said to look fainter" {
  tab = open_at(30, "Title")
  tab.type("Parent", "Backdrop")
  expect tab.value("Opacity") == "100" and tab.has_text(css("body"), "now looks fainter")
}

test "a layer that's moved to the stage is said to leave its old parent" {
  tab = open_at(18, "Title")
  tab.type("Parent", "The stage")
  expect tab.is_visible("Title stays in place at the playhead, and no longer follows Dialog.")
}

// A rider is still, inside the mover. A pinned layer has a keyframe, but goes nowhere.
table Holder | label: Str        | moves: Bool | opacity: Int {
  stage      | "The stage"       | false       | 100
  pinned     | "pinned"          | false       | 100
  faint      | "faint"           | false       | 50
  unseen     | "unseen"          | false       | 0
  mover      | "mover"           | true        | 100
  rider      | "rider, in mover" | true        | 100
}

test "between any two kinds of parent, the notice says what has changed and no more" {
  set_time_limit(240s)
  var scene = Scene()
  scene.add(Layer { ..box("pinned"), x: track_of([(0, 5.0)]) })
  scene.add(Layer { ..box("faint"), opacity: Track(50.0) })
  scene.add(Layer { ..box("unseen"), opacity: Track(0.0) })
  mover = scene.add(Layer { ..box("mover"), x: track_of([(0, 0.0), (30, 90.0)]) })
  scene.add(box("rider"), Place { parent: mover })
  tab = open_tab("/")
  for from in Holder.all {
    var start = copy scene
    chip = Layer { ..box("chip"), y: track_of([(0, 0.0)]) }
    start.add(chip, Place {
      parent: if from == :stage { none } else { named(scene, from.name).id },
    })

    for to in Holder.all.filter(it => it != from) {
      store_scene(tab, start)
      tab.click("Select chip")
      tab.type("Parent", to.label)
      said = tab.screen()

      // An opaque layer can be made fainter to match, unless that would erase it.
      (is_fainter, is_stronger) = (to.opacity < from.opacity, from.opacity == 0)
      is_same = from.moves == to.moves and not is_fainter and not is_stronger
      expect said.contains("keeps its place and opacity") == is_same
      expect said.contains("now looks fainter") == is_fainter
      expect said.contains("now looks stronger") == is_stronger
      expect said.contains("with its new parent") == (to.moves and not is_same)
      expect said.contains("no longer follows {from.name}")
        == (from != :stage and not to.moves and not is_same)
      wait(6s)
    }
  }
}

test "grouping a row partway through its move leaves its handoff alone" {
  tab = open_at(18, "Row 1")
  tab.click("Group")
  tab.click("Hand off")
  expect table_rows(tab).filter(row => row.starts_with("Row 1 X"))
    == ["Row 1 X 40px 0px 150 ms 400 ms cubic-bezier(0.22, 1, 0.36, 1)"]
}

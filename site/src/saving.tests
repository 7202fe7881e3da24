import json
import test_tabs { BrowserTab, TabStorageArea, css, open_tab }
import ./helpers {
  choose_from_menu, drawn, enter, go_to, keyframes, saved_scene, select, selected, sheet_item,
  store_scene, sweep, transform_of,
}
import ./rules/origin { Origin, menu }
import ./rules/scene { Scene, chain }

with test_tabs

fn open_file(tab: BrowserTab, text: Str) {
  tab.add_file("motion.json", "application/json", text.bytes)
  tab.type("Scene file", "motion.json")
}

test "a scene with a split move comes back from its file" {
  tab = open_tab("/")
  tab.click("Y keyframe")
  go_to(tab, 9)
  pose = transform_of(tab, "Dialog")
  choose_from_menu(tab, "Save as a file")
  choose_from_menu(tab, sheet_item)
  expect tab.count(drawn("Dialog")) == 0 and keyframes(tab, "Share") == [12, 24, 36]
  open_file(tab, tab.downloads()[0].text())
  go_to(tab, 9)
  expect keyframes(tab, "Dialog Y") == [0, 18, 30] and transform_of(tab, "Dialog") == pose
}

test "a file is refused if it has two keyframes on a frame, or is otherwise damaged" {
  (sound, damaged) = each((`"frame":30`, `"frame":0`), (`"id":2,`, `"id":1,`), (`"layers"`, "?"))
  tab = open_tab("/")
  choose_from_menu(tab, "Save as a file")
  open_file(tab, tab.downloads()[0].text().replace(sound, damaged))
  expect tab.is_visible("That file isn't a scene that this page can open.")
    and tab.is_disabled("Undo")
}

test "an empty scene says what to do everywhere, and can be undone" {
  tab = open_tab("/")
  choose_from_menu(tab, "New, empty scene")
  expect tab.is_visible("Choose Box or Label above, and drag here to draw it.")
  expect tab.is_visible("Select a layer to give it keyframes.")
  tab.click("Hand off")
  expect tab.is_visible("Nothing moves yet. Give a layer two keyframes with different values.")
  tab.click("Stagger")
  expect tab.has_text(css("dialog"), "Put two or more layers in one parent")
  tab.click("Close")
  tab.click("Undo")
  expect tab.is_visible("14 moves in 800 ms")
}

test "a saved scene that can't be read is reported" {
  tab = open_tab("/")
  tab.store(each<TabStorageArea>(:unsent, :local), "scene", "nonsense")
  tab.reload()
  expect tab.is_visible("Your saved scene couldn't be read, so this is the example.")
}

test "a change is saved where it outlasts a crash, and an older page's scene carries over" {
  tab = open_tab("/")
  tab.store(:local, "scene", `{"frames":90,"layers":[]}`)
  tab.reload()
  expect tab.value("Length in frames") == "90"
  enter(tab, "Length in frames", "120")
  expect tab.stored(:unsent, "scene") == `{"frames":120,"layers":[]}`
  tab.reload()
  expect tab.value("Length in frames") == "120"
}

fn is_asking(tab: BrowserTab) -> Bool { tab.is_visible("Replace this scene?") }

test "work isn't replaced without asking, even after a reload, until it's saved as a file" {
  tab = open_tab("/")
  choose_from_menu(tab, "New, empty scene")
  expect not is_asking(tab) and tab.count(drawn("Dialog")) == 0
  tab.press("shift+b")
  tab.reload()
  choose_from_menu(tab, sheet_item)
  expect is_asking(tab)
  tab.click("Cancel")
  expect tab.count(drawn("Box 1")) == 1

  choose_from_menu(tab, sheet_item)
  tab.click("Replace")
  expect tab.count(drawn("Box 1")) == 0 and tab.count(drawn("Sheet")) == 1
  tab.click("Undo")
  expect tab.count(drawn("Box 1")) == 1
  choose_from_menu(tab, "New, empty scene")
  tab.click("Cancel")

  choose_from_menu(tab, "Save as a file")
  choose_from_menu(tab, "New, empty scene")
  expect not is_asking(tab) and tab.count(drawn("Box 1")) == 0
}

type Start = empty | example | file

fn start(tab: BrowserTab, way: Start) {
  match way {
    :empty => choose_from_menu(tab, "New, empty scene")
    :example => choose_from_menu(tab, sheet_item)
    :file => open_file(tab, `{"frames": 90, "layers": []}`)
  }
}

test "every way to start over asks first, and Cancel or Escape changes nothing" {
  set_time_limit(240s)
  way = each(Start.all)
  tab = open_tab("/")
  enter(tab, "X", "7")
  edited = saved_scene(tab)
  for escapes in [false, true] {
    start(tab, way)
    expect is_asking(tab) and tab.is_focused("Cancel")
    if escapes { tab.press("escape") } else { tab.click("Cancel") }
    expect not is_asking(tab) and saved_scene(tab) == edited
    expect selected(tab) == ["Dialog"] and tab.value("Frame") == "18"
  }

  start(tab, way)
  tab.click("Replace")
  expect tab.count(drawn("Dialog")) == 0
  tab.reload()
  choose_from_menu(tab, "Example: Invite dialog")
  expect not is_asking(tab) and tab.count(drawn("Dialog")) == 1
}

test "nothing is asked once a change is undone, or another tab has saved it as a file" {
  (first, second) = (open_tab("/"), open_tab("/"))
  enter(first, "X", "7")
  if each(true, false) { first.click("Undo") } else { choose_from_menu(second, "Save as a file") }
  choose_from_menu(first, sheet_item)
  expect not is_asking(first) and first.count(drawn("Sheet")) == 1
}

test "a bad file is refused without asking, and leaves the work unsaved" {
  tab = open_tab("/")
  enter(tab, "X", "7")
  open_file(tab, "nonsense")
  expect tab.is_visible("That file isn't a scene that this page can open.") and not is_asking(tab)
  choose_from_menu(tab, sheet_item)
  expect is_asking(tab)
}

const too_deep = "Layers can nest at most 100 levels deep."

type Deepening = add_box | add_label | draw | group

test "a file of 100 levels is drawn, and nothing can make it deeper" {
  set_time_limit(240s)
  tab = open_tab("/")
  open_file(tab, json.encode(chain(100)))
  expect tab.is_visible(css("[data-layer='Level 100'] > rect"))
  sweep(tab, css("#stage"), (50.0, 20.0), (50.0, 20.0))
  expect tab.value("Box name") == "Level 100"
  match each(Deepening.all) {
    :add_box => tab.press("shift+b")
    :add_label => tab.press("shift+t")
    :draw => {
      tab.press("b")
      sweep(tab, css("#stage"), (30.0, 10.0), (60.0, 30.0))
    }
    :group => {
      select(tab, "Level 1")
      tab.click("Group")
    }
  }

  expect tab.is_visible(too_deep) and saved_scene(tab) == chain(100)
}

test "a deeper file is refused without asking" {
  tab = open_tab("/")
  enter(tab, "X", "7")
  edited = saved_scene(tab)
  open_file(tab, json.encode(chain(each(101, 300))))
  expect tab.is_visible("That file can't be opened. {too_deep}")
  expect not is_asking(tab) and saved_scene(tab) == edited
}

test "a deeper scene that an older page saved still opens, and can be taken apart" {
  set_time_limit(120s)
  tab = open_tab("/")
  store_scene(tab, chain(101))
  tab.reload()
  sweep(tab, css("#stage"), (50.0, 20.0), (50.0, 20.0))
  expect tab.value("Box name") == "Level 101"
  tab.type("Parent", "The stage")
  expect saved_scene(tab)?.is_too_deep() == false
}

fn origins(tab: BrowserTab) -> List<Origin>? { saved_scene(tab)?.layers.map(it => it.look.origin) }

test "an origin is duplicated, and outlasts a reload and a trip through a file" {
  tab = open_tab("/")
  open_file(tab, json.encode(menu(:bottom_left)))
  tab.click("Duplicate")
  tab.reload()
  go_to(tab, 0)
  expect transform_of(tab, "Menu 1") == "translate(100 220) scale(0.5)"
  choose_from_menu(tab, "Save as a file")
  choose_from_menu(tab, "New, empty scene")
  open_file(tab, tab.downloads()[0].text())
  expect origins(tab) == [:bottom_left, :bottom_left]
}

test "a file whose origin is none of the nine is refused" {
  origin = each(`"middle"`, `"Top left"`, `""`, "null", "4")
  tab = open_tab("/")
  open_file(tab, json.encode(menu(:bottom_left)).replace(`"bottom_left"`, origin))
  expect tab.is_visible("That file isn't a scene that this page can open.")
    and tab.is_disabled("Undo")
}

// The page wrote both of these before there were origins.
const older_file = `{"frames":60,"layers":[{"id":1,"depth":0,"name":"Box 1","kind":"box","look":{`
  + `"width":120,"height":80,"color":"#9d92ff","radius":12,"has_shadow":false,"words":"",`
  + `"font_size":15,"is_bold":false,"is_centered":false},"x":{"still":340,"keys":[]},`
  + `"y":{"still":210,"keys":[]},"scale":{"still":100,"keys":[]},"opacity":{"still":100,"keys":[]}}]}`

const older_digest = `"450b848fa83fd15932dfc1799b6ff024fc01adc82ea403ee4bafc54f91a8f25d"`

test "a file from before there were origins opens with Center" {
  tab = open_tab("/")
  open_file(tab, older_file)
  expect origins(tab) == [:center]
}

test "a scene that was saved as a file before there were origins is replaced without asking" {
  tab = open_tab("/")
  tab.store(:unsent, "scene", older_file)
  tab.store(:unsent, "kept scene", older_digest)
  tab.reload()
  expect tab.count(drawn("Box 1")) == 1
  choose_from_menu(tab, sheet_item)
  expect not is_asking(tab) and tab.count(drawn("Sheet")) == 1
}

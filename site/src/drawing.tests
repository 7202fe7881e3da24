import test_tabs { BrowserTab, css, open_tab }
import ./helpers {
  drawn, enter, go_to, is_inside, keyframes, pull, saved_scene, select, selected, store_scene,
  sweep, transform_of,
}
import ./rules/layer { Kind, Layer, Look, Side }
import ./rules/origin { Origin }
import ./rules/scene { Scene, box }
import ./state/commands { Command }

with test_tabs

fn stage() -> Text { css("#stage") }

test "a box and a label nest in what they're drawn on" {
  tab = open_tab("/")
  tab.click("Box")
  sweep(tab, stage(), (180.0, 200.0), (30.0, 100.0))
  expect transform_of(tab, "Box 1") == "translate(30 100) scale(1)"
  expect (tab.value("Width"), tab.value("Height")) == ("150", "100")

  tab.press("t")
  sweep(tab, stage(), (50.0, 130.0), (50.0, 130.0))
  for key in ["o", "k", "enter"] { tab.press(key) }
  expect tab.texts(drawn("Label 1")) == ["ok"] and is_inside(tab, "Label 1", "Box 1")
  expect transform_of(tab, "Label 1") == "translate(20 30) scale(1)"
}

test "the selected layer is dragged by its contents, but a click selects those" {
  tab = open_tab("/")
  go_to(tab, 50)
  sweep(tab, stage(), (300.0, 90.0), (340.0, 70.0))
  expect transform_of(tab, "Dialog") == "translate(260 36) scale(1)"
  expect keyframes(tab, "Dialog Y") == [0, 30, 50] and keyframes(tab, "Dialog X") == []
  sweep(tab, stage(), (340.0, 70.0), (341.0, 70.0))
  expect selected(tab) == ["Title"]
  tab.press("shift+down")
  expect transform_of(tab, "Title") == "translate(24 23) scale(1)"
}

test "one handle resizes, and the other scales" {
  tab = open_tab("/")
  go_to(tab, 30)
  sweep(tab, stage(), (580.0, 444.0), (620.0, 456.0))
  expect (tab.value("Width"), tab.value("Height")) == ("400", "400")
  sweep(tab, stage(), (220.0, 56.0), (320.0, 156.0))
  expect transform_of(tab, "Dialog") == "translate(320 156) scale(0.5)"
}

// A selected box that's 200 wide, at (100, 100).
fn open_card(origin: Origin, height: Side = 100) -> BrowserTab {
  var scene = Scene()
  scene.add(Layer(:box, "Card", 100.0, 100.0, Look { width: 200, height, origin }))
  tab = open_tab("/")
  store_scene(tab, scene)
  select(tab, "Card")
  tab
}

fn scale_handle(tab: BrowserTab) -> List<Text> {
  ["cx", "cy"].filter_map(name => tab.attribute(css("#stage circle.handle"), name))
}

test "from the top left, the Scale handle is on the top right" {
  tab = open_card(:top_left)
  expect scale_handle(tab) == ["300", "100"]
  sweep(tab, stage(), (300.0, 100.0), (400.0, 100.0))
  expect tab.value("Scale") == "150" and scale_handle(tab) == ["400", "100"]
}

test "the Scale handle goes by its distance from the origin" {
  tab = open_card(:bottom_right)
  expect scale_handle(tab) == ["100", "100"]
  sweep(tab, stage(), (100.0, 100.0), (200.0, 150.0))
  expect tab.value("Scale") == "50"
}

test "the Resize handle follows the pointer when a layer is scaled from its corner" {
  tab = open_card(:top_left)
  enter(tab, "Scale", "50")
  sweep(tab, stage(), (200.0, 150.0), (220.0, 160.0))
  expect (tab.value("Width"), tab.value("Height")) == ("240", "120")
}

test "a thin layer's two handles can each be taken, though they're on one edge" {
  tab = open_card(:top_left, height: 5)
  sweep(tab, stage(), (300.0, 105.0), (320.0, 105.0))
  sweep(tab, stage(), (320.0, 100.0), (430.0, 100.0))
  expect ["Width", "Height", "Scale"].map(field => tab.value(field)) == ["220", "5", "150"]
}

test "a drawing that's interrupted leaves nothing behind" {
  tab = open_tab("/")
  tab.click("Box")
  pull(tab, stage(), (30.0, 100.0), (180.0, 200.0))
  expect tab.count(drawn("Box 1")) == 1
  tab.press("escape")
  tab.pointer_up()
  tab.finger_down(stage(), 30.0, 100.0)
  tab.finger_move(stage(), 90.0, 200.0)
  expect tab.count(drawn("Box 1")) == 1
  tab.cancel_touch()
  expect tab.count(drawn("Box 1")) == 0 and tab.is_disabled("Undo")
}

test "a layer that's deleted while it's being dragged stays deleted" {
  tab = open_tab("/")
  pull(tab, stage(), (400.0, 400.0), (420.0, 400.0))
  tab.press("delete")
  tab.point_at(stage(), 440.0, 400.0)
  tab.pointer_up()
  expect tab.count(drawn("Dialog")) == 0
  tab.click("Undo")
  expect tab.value("X") == "220"
}

test "Alt moves a layer's whole path, and Shift keeps the move straight" {
  tab = open_tab("/")
  for key in ["alt", "shift"] { tab.key_down(key) }
  sweep(tab, stage(), (400.0, 400.0), (410.0, 370.0))
  for key in ["alt", "shift"] { tab.key_up(key) }
  go_to(tab, 0)
  expect keyframes(tab, "Dialog Y") == [0, 30]
    and (tab.value("X"), tab.value("Y")) == ("220", "106")
}

test "the selection is outlined where the layer is on this frame" {
  tab = open_tab("/")
  tab.click("Select Row 2")
  go_to(tab, 40)
  edges =
    ["x", "y", "width", "height"].map(name => tab.attribute(css("#stage .outline"), name) else "")
  expect edges == ["244", "202", "312", "46"]
}

test "the keyboard alone can add a box, and a label inside it" {
  tab = open_tab("/")
  store_scene(tab, Scene())
  tab.press("shift+b")
  expect tab.count(drawn("Box 1")) == 1
  expect transform_of(tab, "Box 1") == "translate(340 210) scale(1)"
  for key in ["shift+right", "shift+t", "o", "k", "enter"] { tab.press(key) }
  expect tab.texts(drawn("Label 1")) == ["ok"] and is_inside(tab, "Label 1", "Box 1")
  expect transform_of(tab, "Label 1") == "translate(0 28) scale(1)"
}

test "every kind of layer has a shortcut that makes one" {
  set_time_limit(240s)
  var scene = Scene(), made = List<Kind>()
  scene.add(Layer { ..box("Holder"), kind: :group })
  tab = open_tab("/")
  for command in Command.all {
    store_scene(tab, scene)
    select(tab, "Holder")
    tab.press(command.keys.replace("mod", "ctrl"))
    saved = try saved_scene(tab)
    made.append(saved.layers.filter(layer => layer.name != "Holder").map(layer => layer.kind))
    tab.press("escape")
  }

  expect Kind.all.filter(kind => not made.has(kind)) == []
}

test "three new boxes, and one that's drawn on them, can all be seen" {
  tab = open_tab("/")
  store_scene(tab, Scene())
  for _ in 0..3 { tab.press("shift+b") }
  tab.click("Box")
  sweep(tab, stage(), (388.0, 240.0), (412.0, 260.0))
  expect is_inside(tab, "Box 4", "Box 3")

  shapes = List.filled_by(4, i => css("[data-layer='Box {i + 1}'] > rect"))
  for i in 1..4 {
    expect tab.attribute(shapes[i], "fill") != tab.attribute(shapes[i - 1], "fill")
    expect tab.bounding_box(shapes[i]).width < 0.8 * tab.bounding_box(shapes[i - 1]).width
  }
}

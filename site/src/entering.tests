import test_tabs { BrowserTab, css, open_tab, role, wait }
import ./helpers {
  choose_from_menu, enter, go_to, in_tree, keyframes, lane, open_touch_screen, point_at_frame,
  saved_scene, select, selected, table_rows,
}
import ./rules/examples { Example }
import ./rules/layer { Property }
import ./rules/move { Amount, Frame }
import ./rules/scene { named }
import ./rules/track { pinned }

with test_tabs

test "a typed value stays on its own frame when a finger moves the playhead" {
  tab = open_touch_screen()
  go_to(tab, 0)
  tab.type("Y", "99")
  tab.tap(css(".ruler"))
  expect (tab.value("Frame"), tab.value("Y")) == ("30", "56")
  go_to(tab, 0)
  expect tab.value("Y") == "99" and keyframes(tab, "Dialog Y") == [0, 30]
}

type Exit =
  | tap(Text)
  | touch(Text, F64, F64)
  | click_keyframe
  | press(Text)
  | narrow_window
  | reload

// Types a value and leaves its field. Returns the scene that's saved, and the playhead's frame.
fn outcome(exit: Exit, presses_enter: Bool) -> (Text, Text) {
  tab = open_touch_screen(browser: "{presses_enter}")
  tab.type("Y", "99")
  if presses_enter { tab.press("enter") }
  match exit {
    :tap(target) => tab.tap(target)
    :touch(target, x, y) => {
      tab.finger_down(target, x, y)
      tab.finger_up()
    }
    :click_keyframe => {
      point_at_frame(tab, lane("Dialog Y"), 30)
      tab.pointer_down()
      tab.pointer_up()
    }
    :press(keys) => tab.press(keys)
    :narrow_window => tab.resize(700, 800)
    :reload => tab.reload()
  }

  (tab.stored(:unsent, "scene") else panic("the entry was lost"), tab.value("Frame"))
}

test "leaving a field in any way but Escape is the same as pressing Enter first" {
  set_time_limit(480s)
  exit = each<Exit>(
    :tap(css(".ruler")),
    :tap(in_tree("Title")),
    :touch("Dialog Y keyframe on frame 30", 8.0, 8.0),
    :touch(css("#stage"), 50.0, 130.0),
    :click_keyframe,
    :press("ctrl+d"),
    :press("ctrl+g"),
    :narrow_window,
    :reload,
  )

  expect outcome(exit, false) == outcome(exit, true)
}

test "the palette opens from a field, and its own field doesn't swallow a click" {
  tab = open_touch_screen()
  tab.type("X", "99")
  for key in ["ctrl+k", "a", "d", "d"] { tab.press(key) }
  tab.click(css("[role=option]", showing: "Add a label"))
  expect tab.is_focused("Words")
  tab.click("Select Dialog")
  expect tab.value("X") == "99"
}

test "Escape drops what's typed over a selected keyframe, and only a second one deselects it" {
  tab = open_tab("/")
  keyframe = "Dialog Y keyframe on frame 30"
  tab.click(keyframe)
  tab.type("Y", "300")
  tab.press("escape")
  expect tab.value("Y") == "56" and tab.attribute(keyframe, "aria-pressed") == "true"
  tab.press("escape")
  expect tab.attribute(keyframe, "aria-pressed") == "false" and selected(tab) == ["Dialog"]
  tab.click("Handoff table")
  expect tab.is_disabled("Undo")
  expect table_rows(tab).any(row => row.starts_with("Dialog Y 136px 56px "))
}

test "Escape drops a length or a frame" {
  (field, typed) = each(("Length in frames", "120"), ("Frame", "50"))
  tab = open_tab("/")
  tab.type(field, typed)
  tab.press("escape")
  select(tab, "Title")
  expect (tab.value("Length in frames"), tab.value("Frame")) == ("60", "18")
}

// What else on the page would like to have Escape.
type Rival = selected_layer | selected_keyframe | box_tool | tooltip

fn typed_fields(layer: Str) -> List<Str> {
  own: List<Str> = if layer == "Title" {
    ["Label name", "Words", "Size"]
  } else {
    ["Box name", "Curve", "Radius"]
  }

  own + ["X", "Y", "Scale", "Opacity", "Width", "Height", "Frame", "Length in frames"]
}

test "in every field, Escape puts the page back as it was before the entry" {
  set_time_limit(480s)
  (layer, rival) = (each("Dialog", "Title"), each(Rival.all))
  tab = open_tab("/")
  if layer == "Title" { select(tab, layer) }
  if rival == :box_tool { tab.click("Box") }
  if rival == :selected_keyframe {
    tab.key_down("shift")
    tab.click("Row 1 keyframe on frame 9")
    tab.key_up("shift")
  }

  // A new field has to join the list.
  fields = typed_fields(layer)
    + if layer == "Title" and rival == :selected_keyframe { ["Curve"] } else { [] }
  expect tab.count(css("input:not([type=checkbox], [type=color], [type=file])")) == fields.size

  before = tab.screen()
  for field in fields {
    shown = tab.value(field)
    tab.type(field, if field == "Curve" { "0,0,1,1" } else { "77" })
    if rival == :tooltip {
      tab.hover("X keyframe")
      wait(1s)
      expect tab.is_visible(role(:tooltip))
    }

    tab.press("escape")
    expect tab.value(field) == shown and tab.is_focused(field)
    tab.hover(css("h1"))
  }

  tab.focus(css("#stage"))
  wait(1s)
  expect tab.screen() == before and saved_scene(tab) is none
}

test "Escape drops an entry that's blank or no good, and goes back only as far as the last Enter" {
  tab = open_tab("/")
  enter(tab, "Width", "300")
  for (typed, is_tried) in [("", false), ("", true), ("0", false), ("0", true), ("250", false)] {
    tab.type("Width", typed)
    if is_tried { tab.press("enter") }
    tab.press("escape")
    expect tab.value("Width") == "300" and tab.count(css("input:invalid")) == 0
  }

  // What was dropped can still be entered, and then there's nothing to drop.
  enter(tab, "Width", "250")
  tab.press("escape")
  expect selected(tab).is_empty() and tab.count(css("[data-kind]")) == 0
  tab.click("Undo")
  tab.click("Undo")
  expect saved_scene(tab) == Example.dialog.scene() and tab.is_disabled("Undo")
}

test "Escape doesn't bring back a value that another tab has changed" {
  (first, second) = (open_tab("/"), open_tab("/"))
  first.type("Y", "300")
  second.click("Linear")
  edited = saved_scene(second)
  first.press("escape")
  expect first.value("Y") == "88"
  go_to(first, 30)
  expect first.value("Y") == "56" and saved_scene(first) == edited
}

fn press_with(tab: BrowserTab, target: Str, is_finger: Bool) {
  if is_finger { tab.tap(target) } else { tab.click(target) }
}

test "a diamond keeps the value that was just typed, and removes it at the next press" {
  set_time_limit(120s)
  is_finger = each(false, true)
  tab = open_touch_screen()
  choose_from_menu(tab, "New, empty scene")
  tab.press("shift+b")
  tab.click("Handoff table")
  tab.type("X", "100")
  press_with(tab, "X keyframe", is_finger)
  go_to(tab, 30)
  for typed in ["300", "250"] {
    tab.type("X", typed)
    press_with(tab, "X keyframe", is_finger)
    expect table_rows(tab) == ["Box 1 X 100px {typed}px 0 ms 500 ms cubic-bezier(0.4, 0, 0.2, 1)"]
  }

  press_with(tab, "X keyframe", is_finger)
  expect saved_scene(tab)?.key_frames() == [0]
}

type Pressing = mouse | finger | keyboard

fn press_diamond(tab: BrowserTab, property: Property, way: Pressing) {
  if way != :keyboard {
    return press_with(tab, "{property.label} keyframe", way == :finger)
  }

  tab.press("tab")
  tab.press("enter")
}

fn dialog_keys(tab: BrowserTab, property: Property) -> List<(Frame, Amount)> {
  scene = saved_scene(tab) else Example.dialog.scene()
  pinned(named(scene, "Dialog").track(property))
}

// Dialog's X has no keyframes. For the others, these frames are on a keyframe, inside a move and
// after the last.
test "a diamond that's pressed straight from its field leaves a keyframe of what was typed" {
  set_time_limit(480s)
  way = each(Pressing.all)
  tab = open_touch_screen()
  for frame in [0, 6, 45] {
    go_to(tab, frame)
    for property in Property.all {
      others = dialog_keys(tab, property).filter(key => key.0 != frame)
      tab.type(property.label, "{frame + 1}")
      press_diamond(tab, property, way)
      expect dialog_keys(tab, property)
        == (others + [(frame, F64(frame + 1))]).sorted_by(key => key.0)
    }
  }
}

type Detour = enter | escape | blank | click_away | tab_back | other_field | press_twice

test "any other press of a diamond removes the keyframe that's there" {
  set_time_limit(480s)
  way = each(Pressing.all)
  tab = open_touch_screen()
  go_to(tab, 30)
  for i, detour in Detour.all {
    tab.type("Y", "{i}")
    match detour {
      :enter => tab.press("enter")
      :escape => for key in ["enter", "9", "escape"] { tab.press(key) }
      :blank => {
        tab.press("enter")
        tab.type("Y", "")
      }
      :click_away => press_with(tab, css("h1"), way == :finger)
      :tab_back => tab.press("shift+tab")
      :other_field => tab.type("X", "5")
      :press_twice => press_diamond(tab, :y, way)
    }

    expect dialog_keys(tab, :y).size == 2
    if way == :keyboard { tab.focus("Y") }
    press_diamond(tab, :y, way)
    expect dialog_keys(tab, :y) == [(0, 136.0)]
  }
}

import test_tabs { BrowserTab, css, open_blank_tab, role }
import ./helpers { go_to, lane, saved_scene, selected }

with test_tabs

fn open_phone(name: Str = "phone") -> BrowserTab {
  tab = open_blank_tab(browser: name)
  tab.add_touch_screen()
  tab.visit("/")
  tab.resize(390, 800)
  tab
}

// How many of a target's own units make a screen pixel. The stage's drawing is 840 by 540.
fn unit_of(tab: BrowserTab, target: Str) -> F64 {
  if target != css("#stage") { return 1.0 }
  bounds = tab.bounding_box(target)
  max(840.0 / bounds.width, 540.0 / bounds.height)
}

// Lands on a point of the target, and visits points that are so many screen pixels from there.
fn touch(tab: BrowserTab, target: Str, at: (F64, F64), slips: [(F64, F64)]) {
  unit = unit_of(tab, target)
  tab.finger_down(target, at.0, at.1)
  for (x, y) in slips { tab.finger_move(target, at.0 + x * unit, at.1 + y * unit) }
  tab.finger_up()
}

const title = (300.0, 95.0)

test "a tap that slips on the stage only selects" {
  tab = open_phone()
  go_to(tab, 45)
  touch(tab, css("#stage"), title, [(0.0, each(2.0, 9.0))])
  tab.click(role(:tab, "Layers"))
  expect selected(tab) == ["Title"] and tab.is_disabled("Undo")
}

test "a tap that slips on a keyframe or on the curve graph changes nothing" {
  tab = open_phone()
  touch(tab, lane("Dialog Y"), (tab.bounding_box(lane("Dialog Y")).width / 2.0, 11.0), [(6.0, 0.0)])
  expect tab.value("Frame") == "30" and tab.is_disabled("Undo")
  go_to(tab, 18)
  tab.click(role(:tab, "Inspector"))
  touch(tab, css("#curve"), (130.0, 30.0), [(2.0, 0.0)])
  expect tab.is_disabled("Undo")
}

test "a finger that goes further drags from where it landed" {
  tab = open_phone()
  go_to(tab, 45)
  tab.finger_down(css("#stage"), 300.0, 95.0)
  tab.finger_move(css("#stage"), 300.0, 175.0)
  tab.finger_up()
  dialog = try saved_scene(tab)?.layers.first_where(layer => layer.name == "Dialog")
  expect dialog.y.frames() == [0, 30, 45] and dialog.y.value_at(45) == 136.0
}

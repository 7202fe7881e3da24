import test_tabs { BrowserTab, css, open_tab, role, wait }
import ./helpers { go_to, keyframes, lane, open_touch_screen, saved_scene, selected, sweep }
import ./rules/examples { Example }
import ./rules/scene { Scene, named }

with test_tabs

// How many of a target's own units make a screen pixel. The stage's drawing is 840 by 540.
fn unit_of(tab: BrowserTab, target: Str) -> F64 {
  if target != css("#stage") { return 1.0 }
  bounds = tab.bounding_box(target)
  max(840.0 / bounds.width, 540.0 / bounds.height)
}

// Lands on a point of the target, and visits points that are so many screen pixels from there.
fn touch(tab: BrowserTab, target: Str, at: (F64, F64), slips: [(F64, F64)]) {
  unit = unit_of(tab, target)
  tab.finger_down(target, at.0, at.1)
  for (x, y) in slips { tab.finger_move(target, at.0 + x * unit, at.1 + y * unit) }
  tab.finger_up()
}

const title = (300.0, 95.0)

test "a tap that slips on the stage only selects" {
  tab = open_touch_screen(width: 390)
  go_to(tab, 45)
  touch(tab, css("#stage"), title, [(0.0, each(2.0, 9.0))])
  tab.click(role(:tab, "Layers"))
  expect selected(tab) == ["Title"] and tab.is_disabled("Undo")
}

test "a tap that slips on a keyframe or on the curve graph changes nothing" {
  tab = open_touch_screen(width: 390)
  touch(tab, lane("Dialog Y"), (tab.bounding_box(lane("Dialog Y")).width / 2.0, 11.0), [(6.0, 0.0)])
  expect tab.value("Frame") == "30" and tab.is_disabled("Undo")
  go_to(tab, 18)
  tab.click(role(:tab, "Inspector"))
  touch(tab, css("#curve"), (130.0, 30.0), [(2.0, 0.0)])
  expect tab.is_disabled("Undo")
}

test "a finger that goes further drags from where it landed" {
  tab = open_touch_screen(width: 390)
  go_to(tab, 45)
  tab.finger_down(css("#stage"), 300.0, 95.0)
  tab.finger_move(css("#stage"), 300.0, 175.0)
  tab.finger_up()
  dialog = named(try saved_scene(tab), "Dialog")
  expect dialog.y.frames() == [0, 30, 45] and dialog.y.value_at(45) == 136.0
}

// Each kind of thing that a finger can land on.
type Spot =
  | layer_edge
  | scale_handle
  | resize_handle
  | box_tool
  | ruler
  | keyframe
  | bar
  | empty_lane
  | split
  | curve

fn tap_on(tab: BrowserTab, spot: Spot, slips: [(F64, F64)]) {
  stage = css("#stage")
  frame_width = tab.bounding_box(lane("Dialog Y")).width / 60.0
  match spot {
    :layer_edge => touch(tab, stage, (246.0, 103.0), slips)
    :scale_handle => touch(tab, stage, (220.0, 56.0), slips)
    :resize_handle => touch(tab, stage, (580.0, 444.0), slips)
    :box_tool => {
      tab.tap("Box")
      touch(tab, stage, title, slips)
    }
    :ruler => touch(tab, css(".ruler"), (20.0 * frame_width, 11.0), slips)
    :keyframe => touch(tab, lane("Dialog Y"), (30.0 * frame_width, 11.0), slips)
    :bar => touch(tab, lane("Dialog Y"), (15.0 * frame_width, 11.0), slips)
    :empty_lane => touch(tab, lane("Dialog X"), (50.0 * frame_width, 11.0), slips)
    :split => for _ in 0..2 {
      touch(tab, lane("Dialog Y"), (15.0 * frame_width, 11.0), slips)
    }
    :curve => {
      go_to(tab, 18)
      tab.tap(role(:tab, "Inspector"))
      touch(tab, css("#curve"), (130.0, 30.0), slips)
      tab.tap(role(:tab, "Timing"))
    }
  }
}

// Taps, notes all that came of it, and then goes back to the example with Dialog selected.
fn outcome(tab: BrowserTab, spot: Spot, slips: [(F64, F64)]) -> (Text, Scene) {
  go_to(tab, 45)
  tap_on(tab, spot, slips)
  seen = (
    tab.screen().replace("[Redo, disabled]", "[Redo]"),
    saved_scene(tab) else Example.dialog.scene(),
  )
  if tab.is_enabled("Undo") { tab.click("Undo") }
  tab.click("Select Dialog")
  wait(1s)
  seen
}

test "wherever it lands, a finger that stays within 10 pixels does just what a still one does" {
  set_time_limit(900s)
  spot = each(Spot.all)
  tab = open_touch_screen(width: 390)
  still = outcome(tab, spot, [])
  expect (spot is :box_tool | :split) == (still.1 != Example.dialog.scene())
  paths: List<List<(F64, F64)>> = [[(10.0, 0.0)], [(0.0, 10.0)], [(7.0, 7.0), (-6.0, -8.0)]]
  for slips in paths { expect outcome(tab, spot, slips) == still }
}

// Neither way is over 10 pixels, but the distance is.
const just_beyond = (8.0, 7.0)

test "a finger that has gone further is still dragging when it comes back" {
  set_time_limit(240s)
  tab = open_touch_screen(width: 390)
  go_to(tab, 45)
  touch(tab, css("#stage"), title, [just_beyond, (0.0, 0.0)])
  expect tab.count(lane("Title X")) == 0 and tab.is_disabled("Undo")
  for away in [just_beyond, (0.0, 11.0)] { tap_on(tab, :keyframe, [away, (0.0, 0.0)]) }
  expect tab.value("Frame") == "45" and tab.is_disabled("Undo")

  // A frame is about 4.4 pixels wide.
  slips = [just_beyond, (4.4, 0.0)]
  tap_on(tab, :keyframe, slips)
  expect keyframes(tab, "Dialog Y") == [0, 31]
  tap_on(tab, :ruler, slips)
  expect tab.value("Frame") == "21"
  tap_on(tab, :curve, slips)
  tab.tap(role(:tab, "Inspector"))
  expect tab.value("Curve") == "0.4, 0, 0.52, 1.1"
}

test "a mouse still drags within 10 pixels" {
  tab = open_tab("/")
  go_to(tab, 45)
  sweep(tab, css("#stage"), title, (300.0, 99.0))
  expect tab.value("Y") == "60"
  go_to(tab, 18)
  sweep(tab, css("#curve"), (108.0, 140.0), (108.0, 138.0))
  expect tab.value("Curve") == "0.4, 0.02, 0.2, 1"
}

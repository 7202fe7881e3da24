// What a press comes to on the stage, a lane, the ruler and the curve graph, and how they differ.
// A finger's slack is in tapping.tests.
import test_tabs { BrowserTab, css }
import ./helpers { go_to, keyframes, lane, open_laptop, point_at_frame, pull, selected, sweep }

with test_tabs

// How far along the ruler or a lane a frame is, in a scene that has 60.
fn x_of(tab: BrowserTab, frame: Int) -> F64 {
  tab.bounding_box(css(".ruler")).width * F64(frame) / 60.0
}

fn drag_last_y_to_40(tab: BrowserTab) {
  tab.finger_down(lane("Dialog Y"), x_of(tab, 30), 11.0)
  tab.finger_move(lane("Dialog Y"), x_of(tab, 40), 11.0)
}

test "a finger's drag on a lane is undone if it's canceled, and kept if it's lifted" {
  tab = open_laptop()
  drag_last_y_to_40(tab)
  expect keyframes(tab, "Dialog Y") == [0, 40]
  tab.cancel_touch()
  expect keyframes(tab, "Dialog Y") == [0, 30] and tab.is_disabled("Undo")
  drag_last_y_to_40(tab)
  tab.finger_up()
  expect keyframes(tab, "Dialog Y") == [0, 40] and tab.is_enabled("Undo")
}

test "a drag on the curve graph is undone if it's canceled, or by Escape" {
  tab = open_laptop()
  tab.finger_down(css("#curve"), 108.0, 140.0)
  tab.finger_move(css("#curve"), 130.0, 90.0)
  expect tab.value("Curve") == "0.5, 0.5, 0.2, 1"
  tab.cancel_touch()
  expect tab.value("Curve") == "0.4, 0, 0.2, 1"

  pull(tab, css("#curve"), (108.0, 140.0), (130.0, 90.0))
  expect tab.value("Curve") == "0.5, 0.5, 0.2, 1"
  tab.press("escape")
  tab.point_at(css("#curve"), 150.0, 70.0)
  tab.pointer_up()
  expect tab.value("Curve") == "0.4, 0, 0.2, 1"
  expect selected(tab) == ["Dialog"] and tab.is_disabled("Undo")
}

test "on a lane, a mouse's slack counts only sideways" {
  set_time_limit(120s)
  (right, down, frame) = each((2.0, 0.0, "30"), (0.0, 8.0, "30"), (4.0, 0.0, "18"))
  tab = open_laptop()
  x = x_of(tab, 30)
  sweep(tab, lane("Dialog Y"), (x, 11.0), (x + right, 11.0 + down))
  expect tab.value("Frame") == frame and tab.is_disabled("Undo")
}

// On a phone, 4 of the stage's pixels are under 2 of the screen's.
test "on the stage, a mouse's slack is in the stage's pixels" {
  set_time_limit(120s)
  (down, layer, y) = each((2.5, "Title", "22"), (4.0, "Dialog", "60"))
  tab = open_laptop()
  go_to(tab, 45)
  tab.resize(390, 800)
  sweep(tab, css("#stage"), (300.0, 95.0), (300.0, 95.0 + down))
  tab.resize(1440, 900)
  expect selected(tab) == [layer] and tab.value("Y") == y
}

test "on the ruler, a mouse has no slack, and Escape doesn't end its scrub" {
  tab = open_laptop()
  halfway = (x_of(tab, 20) + x_of(tab, 21)) / 2.0
  pull(tab, css(".ruler"), (halfway - 1.0, 11.0), (halfway + 1.0, 11.0))
  expect tab.value("Frame") == "21"
  tab.press("escape")
  point_at_frame(tab, css(".ruler"), 40)
  expect tab.value("Frame") == "40"
}

test "a scrub ends if the ruler goes away before it's let go" {
  tab = open_laptop()
  point_at_frame(tab, css(".ruler"), 40)
  tab.pointer_down()
  tab.press("h")
  tab.pointer_up()
  tab.click("Timeline")
  point_at_frame(tab, css(".ruler"), 10)
  expect tab.value("Frame") == "40"
}

test "the right button presses nothing" {
  tab = open_laptop()
  go_to(tab, 45)
  for target in [css("#stage"), "Dialog Y keyframe on frame 0", css(".ruler")] {
    tab.right_click(target)
  }

  expect selected(tab) == ["Dialog"] and tab.value("Frame") == "45" and tab.is_disabled("Undo")
}

test "a second finger on the stage takes the press from the first" {
  tab = open_laptop()
  go_to(tab, 45)
  tab.finger_down(css("#stage"), 300.0, 95.0)
  tab.finger_move(css("#stage"), 300.0, 135.0)
  expect tab.value("Y") == "96"
  tab.finger_down(css("#stage"), 300.0, 400.0, finger: 2)
  expect tab.value("Y") == "56"
  tab.finger_move(css("#stage"), 300.0, 155.0)
  tab.finger_up()
  expect tab.value("Y") == "56"

  // The second finger never moved, so it taps what it landed on.
  tab.finger_up(finger: 2)
  expect selected(tab) == ["Caption"]
  tab.click("Select Dialog")
  expect tab.value("Y") == "56" and tab.is_disabled("Undo")
}

test "a second finger on any lane takes the press from the first" {
  tab = open_laptop()
  drag_last_y_to_40(tab)
  tab.finger_down(lane("Dialog X"), x_of(tab, 50), 11.0, finger: 2)
  tab.finger_move(lane("Dialog Y"), x_of(tab, 45), 11.0)
  tab.finger_up()
  expect keyframes(tab, "Dialog Y") == [0, 30] and tab.is_disabled("Undo")
}

test "on the ruler, either of two fingers scrubs, until one is lifted" {
  tab = open_laptop()
  tab.finger_down(css(".ruler"), x_of(tab, 10), 11.0)
  tab.finger_down(css(".ruler"), x_of(tab, 50), 11.0, finger: 2)
  tab.finger_move(css(".ruler"), x_of(tab, 20), 11.0)
  expect tab.value("Frame") == "20"
  tab.finger_up()
  tab.finger_move(css(".ruler"), x_of(tab, 40), 11.0, finger: 2)
  expect tab.value("Frame") == "20"
}

test "on the curve graph, either of two fingers drags the handle, until one is lifted" {
  tab = open_laptop()
  tab.finger_down(css("#curve"), 108.0, 140.0)
  tab.finger_down(css("#curve"), 200.0, 150.0, finger: 2)
  tab.finger_move(css("#curve"), 130.0, 90.0)
  tab.finger_up()
  tab.finger_move(css("#curve"), 150.0, 70.0, finger: 2)
  expect tab.value("Curve") == "0.5, 0.5, 0.2, 1" and tab.is_enabled("Undo")
}

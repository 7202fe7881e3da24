import test_tabs { BrowserTab, css, open_tab }
import ./helpers {
  go_to, graph, keyframes, lane, open_laptop, point_at_frame, selected, transform_of,
}

with test_tabs

test "the timeline has a lane for each animated layer, and opens the selected one" {
  tab = open_tab("/")
  expect tab.texts(css(".lane .layer"))
    == ["Backdrop", "Dialog", "Row 1", "Row 2", "Row 3", "Row 4", "Send button"]
  expect keyframes(tab, "Dialog") == [0, 12, 30] and keyframes(tab, "Dialog X") == []

  // The standard curve is 77.6% done at half time.
  points = try graph(tab, "Dialog Y")
  expect points.starts_with("0,0 ") and points.contains(" 15,77.6 ") and points.ends_with(" 30,100")
  tab.click("Select Row 3")
  expect keyframes(tab, "Row 3 Opacity") == [15, 27] and tab.count(lane("Dialog X")) == 0
}

test "dragging along the ruler scrubs, until it's let go" {
  tab = open_tab("/")
  point_at_frame(tab, css(".ruler"), 40)
  tab.pointer_down()
  point_at_frame(tab, css(".ruler"), 15)
  tab.pointer_up()
  point_at_frame(tab, css(".ruler"), 50)
  expect tab.value("Frame") == "15"
  expect tab.texts(css(".lane .value")) == ["220px", "74px", "93.3%", "100%"]
}

fn hold_and_drag(tab: BrowserTab, name: Str, frames: [Int]) {
  point_at_frame(tab, lane(name), frames[0])
  tab.pointer_down()
  for frame in frames[1..] { point_at_frame(tab, lane(name), frame) }
}

fn dialog_poses(tab: BrowserTab) -> List<Text?> {
  [3, 8, 9, 14, 25].map(frame => {
    go_to(tab, frame)
    transform_of(tab, "Dialog")
  })
}

test "a keyframe in the middle of a move changes nothing, and isn't added twice" {
  tab = open_tab("/")
  (poses, points) = (dialog_poses(tab), graph(tab, "Dialog Y"))
  go_to(tab, 9)
  tab.press_in("Playhead", "k")
  tab.press("k")
  point_at_frame(tab, lane("Dialog Y"), 20)
  tab.double_click(lane("Dialog Y"))
  expect keyframes(tab, "Dialog Y") == [0, 9, 20, 30]
    and keyframes(tab, "Dialog Opacity") == [0, 9, 12]
  expect dialog_poses(tab) == poses and graph(tab, "Dialog Y") == points
}

test "a keyframe that's dropped on another stops short of it, as one step to undo" {
  tab = open_tab("/")
  hold_and_drag(tab, "Dialog Opacity", [12, 20, 2, 0])
  tab.pointer_up()
  expect keyframes(tab, "Dialog Opacity") == [0, 2]
  tab.press("[")
  tab.press("[")
  expect keyframes(tab, "Dialog Opacity") == [0, 1]
  expect tab.is_visible("Opacity already has a keyframe on that frame.")
  tab.click("Undo")
  tab.click("Undo")
  expect keyframes(tab, "Dialog Opacity") == [0, 12] and tab.is_disabled("Undo")
}

test "the brackets move a keyframe by a frame, but not off the timeline" {
  tab = open_laptop()
  tab.click("Dialog Y keyframe on frame 30")
  tab.press("]")
  expect keyframes(tab, "Dialog Y") == [0, 31]
  tab.click("Dialog Y keyframe on frame 0")
  tab.press("[")
  expect tab.is_visible("That's the end of the timeline.") and keyframes(tab, "Dialog Y") == [0, 31]
  tab.click("Undo")
  expect keyframes(tab, "Dialog Y") == [0, 30] and tab.is_disabled("Undo")
}

test "a layer's bar carries all of its keyframes, as far as the timeline's end" {
  tab = open_tab("/")
  hold_and_drag(tab, "Row 1", [14, 59])
  tab.pointer_up()
  expect keyframes(tab, "Row 1") == [36, 48, 60] and selected(tab) == ["Row 1"]
}

test "Escape abandons a drag" {
  tab = open_tab("/")
  hold_and_drag(tab, "Dialog Y", [30, 40])
  expect keyframes(tab, "Dialog Y") == [0, 40]
  tab.press("escape")
  point_at_frame(tab, lane("Dialog Y"), 50)
  tab.pointer_up()
  expect keyframes(tab, "Dialog Y") == [0, 30] and tab.is_disabled("Undo")
}

test "Delete removes the selected keyframes, and not their layer even if it's held" {
  tab = open_tab("/")
  tab.click("Dialog Y keyframe on frame 30")
  tab.key_down("shift")
  tab.click("Row 2 keyframe on frame 24")
  tab.key_up("shift")
  tab.key_down("delete")
  tab.key_repeat("delete")
  tab.key_up("delete")
  expect keyframes(tab, "Dialog Y") == [0] and keyframes(tab, "Row 2") == [12, 36]
  tab.press(",")
  expect tab.value("Frame") == "12"
}

test "the playhead steps through a layer's keyframes, and it and the bars line up with them" {
  tab = open_tab("/")
  tab.click("Select Row 1")
  tab.click("Next keyframe")
  tab.click("Next keyframe")
  expect tab.value("Frame") == "33"

  key = tab.bounding_box("Row 1 X keyframe on frame 33")
  bar = tab.bounding_box(css("[data-lane='Row 1 X'] .bar"))
  playhead = tab.bounding_box(css(".playhead"))
  expect (bar.x + bar.width).is_near(key.x + key.width / 2.0, 0.5)
  expect (playhead.x + playhead.width / 2.0).is_near(key.x + key.width / 2.0, 0.5)
}

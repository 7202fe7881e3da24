import test_tabs { css, open_tab }
import ./helpers { graph, keyframes, lane, point_at_frame }

with test_tabs

test "the timeline has a lane for each animated layer, and opens the selected one" {
  tab = open_tab("/")
  expect tab.texts(css(".lane .layer"))
    == ["Backdrop", "Dialog", "Row 1", "Row 2", "Row 3", "Row 4", "Send button"]
  expect keyframes(tab, "Dialog") == [0, 12, 30] and keyframes(tab, "Dialog X") == []

  // The standard curve is 77.6% done at half time.
  points = try graph(tab, "Dialog Y")
  expect points.starts_with("0,0 ") and points.contains(" 15,77.6 ") and points.ends_with(" 30,100")
  tab.click("Select Row 3")
  expect keyframes(tab, "Row 3 Opacity") == [15, 27] and tab.count(lane("Dialog X")) == 0
}

test "dragging along the ruler scrubs, until it's let go" {
  tab = open_tab("/")
  point_at_frame(tab, css(".ruler"), 40)
  tab.pointer_down()
  point_at_frame(tab, css(".ruler"), 15)
  tab.pointer_up()
  point_at_frame(tab, css(".ruler"), 50)
  expect tab.value("Frame") == "15"
  expect tab.texts(css(".lane .value")) == ["220px", "74px", "93.3%", "100%"]
}

import test_tabs { css, open_tab }
import ./helpers { enter, go_to, pull, sweep }

with test_tabs

test "a preset applies to the moves under the playhead, or to a selected keyframe's" {
  tab = open_tab("/")
  go_to(tab, 15)
  expect tab.texts(css(".chips span")) == ["Y 0–30", "Scale 0–30"]
  tab.click("Linear")
  expect (tab.value("Y"), tab.value("Scale")) == ("96", "85")
  expect (tab.attribute(css(".now"), "cx"), tab.attribute(css(".now"), "cy")) == ("130", "90")

  tab.click("Dialog Y keyframe on frame 30")
  expect tab.texts(css(".chips span")) == ["Y 0–30"]
  tab.click("Standard")
  go_to(tab, 15)
  expect (tab.value("Y"), tab.value("Scale")) == ("74", "85")
}

test "a curve can be dragged or typed, and one that isn't valid is turned down" {
  tab = open_tab("/")
  expect tab.attribute(css("#curve .line"), "d") == "M20,140 C108,140 64,40 240,40"
  sweep(tab, css("#curve"), (108.0, 140.0), (130.0, 90.0))
  expect tab.value("Curve") == "0.5, 0.5, 0.2, 1"
  enter(tab, "Curve", "cubic-bezier(.1, 2, .3, 1)")
  enter(tab, "Curve", "2, 0, 0, 1")
  expect tab.value("Curve") == "0.1, 2, 0.3, 1"
  expect tab.is_visible("A curve is four numbers, and its first and third are from 0 to 1.")
}

test "the keys can't take the playhead away from a curve that's being dragged" {
  tab = open_tab("/")
  go_to(tab, 30)
  pull(tab, css("#curve"), (108.0, 140.0), (130.0, 90.0))
  tab.press("right")
  tab.pointer_up()
  expect tab.value("Frame") == "30"
  tab.reload()
  expect tab.value("Curve") == "0.5, 0.5, 0.2, 1"
}

import test_tabs { css, open_tab, role, wait }
import ./helpers { drawn, enter, go_to, transform_of }

with test_tabs

test "the stage shows the frame that the playhead is on" {
  tab = open_tab("/")
  go_to(tab, 0)

  // At 70%, a 360 by 388 dialog's corner is 54 and 58.2 pixels in from (220, 136).
  expect transform_of(tab, "Dialog") == "translate(274 194.2) scale(0.7)"
  expect tab.attribute(drawn("Dialog"), "opacity") == "0"
  go_to(tab, 30)
  expect transform_of(tab, "Dialog") == "translate(220 56) scale(1)"
  expect tab.attribute(drawn("Backdrop"), "opacity") == "0.6"
  expect tab.texts(role(:timer)) == ["500 ms"]
}

test "playing keeps time, and repeats" {
  set_time_limit(120s)
  (speed, time, expected) = each(("1×", 500ms, 30), ("¼×", 1s, 15), ("1×", 2s, 30))
  tab = open_tab("/")
  go_to(tab, 60)
  tab.click(speed)
  tab.click("Play")
  wait(time)
  tab.click("Pause")
  wait(1s)

  // The screen's frames needn't line up with the two clicks.
  expect ((try tab.value("Frame").to_int()) - expected).abs() <= 2
}

test "a scene can be shortened as far as its last keyframe" {
  tab = open_tab("/")
  go_to(tab, 99)
  expect tab.value("Frame") == "60"
  enter(tab, "Length in frames", "50")
  expect tab.value("Frame") == "50"
  enter(tab, "Length in frames", "10")
  expect tab.is_visible("There are keyframes up to frame 48.")
  expect tab.value("Length in frames") == "50"
}

test "ghosts show nearby frames while scrubbing, but not while playing" {
  tab = open_tab("/")
  go_to(tab, 21)
  expect tab.attribute(css("svg svg [data-ghost='Dialog 9']"), "transform")
    == "translate(220 56) scale(1)"
  expect tab.count(css("svg svg .later[data-ghost^='Dialog']")) == 3
  expect tab.count(css(".later[data-ghost*='-']")) == 0
  trail = try tab.attribute(css(".trail"), "d")
  expect trail.starts_with("M400 330h0") and trail.ends_with("M400 250h0")
  tab.click(each("Play", "Ghosts of nearby frames"))
  expect tab.count(css("[data-ghost]")) == 0
}

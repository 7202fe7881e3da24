import test_tabs { css, open_blank_tab }
import ./helpers { go_to, keyframes }

with test_tabs

test "a typed value stays on its own frame when a finger moves the playhead" {
  tab = open_blank_tab()
  tab.add_touch_screen()
  tab.visit("/")
  go_to(tab, 0)
  tab.type("Y", "99")
  tab.tap(css(".ruler"))
  expect (tab.value("Frame"), tab.value("Y")) == ("30", "56")
  go_to(tab, 0)
  expect tab.value("Y") == "99" and keyframes(tab, "Dialog Y") == [0, 30]
}

import test_tabs { css, open_blank_tab, open_tab, role }

with test_tabs

test "the page fits a phone, and a finger can move a layer" {
  tab = open_blank_tab()
  tab.add_touch_screen()
  tab.visit("/")
  tab.resize(390, 800)
  expect not tab.overflows_horizontally(css("html, .compact"))
  expect tab.bounding_box("Play").y > tab.bounding_box(css("#stage")).height
  tab.finger_down(css("#stage"), 400.0, 400.0)
  tab.finger_move(css("#stage"), 500.0, 400.0)
  tab.finger_up()
  tab.click(role(:tab, "Inspector"))
  expect tab.value("X") == "320"
}

test "random use doesn't break the page" {
  set_time_limit(240s)
  open_tab("/").run_random_steps(80)
}

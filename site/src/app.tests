import test_tabs { css, open_tab, role }
import ./helpers { open_touch_screen }

with test_tabs

test "the page fits a phone, and a finger can move a layer" {
  tab = open_touch_screen(width: 390)
  expect not tab.overflows_horizontally(css("html, .compact"))
  expect tab.bounding_box("Play").y > tab.bounding_box(css("#stage")).height
  tab.finger_down(css("#stage"), 400.0, 400.0)
  tab.finger_move(css("#stage"), 500.0, 400.0)
  tab.finger_up()
  tab.click(role(:tab, "Inspector"))
  expect tab.value("X") == "320"
}

// Each is at or beside a width where the toolbar changes, or is a usual screen's.
const widths = [
  360, 390, 429, 430, 699, 700, 767, 768, 769, 820, 850, 899, 900, 939, 940, 1024, 1099, 1100, 1400,
]

test "the toolbar is one row at any width, with nothing squeezed or cut off" {
  set_time_limit(240s)
  tab = if each(true, false) { open_touch_screen() } else { open_tab("/") }
  for width in widths {
    tab.resize(width, 800)
    buttons = tab.bounding_boxes(css(".app > header button")).filter(it => it.width > 0.0)
    expect buttons.size >= 8 and buttons[0].x >= 0.0
    for i in 1..buttons.size {
      (left, right) = (buttons[i - 1], buttons[i])
      expect right.y.is_near(left.y, 1.0) and right.height.is_near(left.height, 1.0)
      expect left.x + left.width <= right.x + 0.5 and right.x + right.width <= F64(width) - 4.0
    }

    expect not tab.overflows_horizontally(css("html, .app > header, .app > header button"))
  }
}

test "random use doesn't break the page" {
  set_time_limit(240s)
  open_tab("/").run_random_steps(80)
}

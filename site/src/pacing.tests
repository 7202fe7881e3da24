import test_tabs { BrowserTab, css, open_tab, role }
import ./helpers {
  choose_from_menu, copied_css, enter, go_to, keyframes, open_touch_screen, saved_scene, select,
  selected, store_scene, table_rows,
}
import ./rules/examples { Example }
import ./rules/pace { fading, filled_rows, growing }

with test_tabs

fn fields(tab: BrowserTab) -> (Text, Text) { (tab.value("Start"), tab.value("Duration")) }

fn is_open(tab: BrowserTab) -> Bool { tab.is_visible("Pace a motion") }

fn reverse_all(tab: BrowserTab) {
  tab.click("Pace")
  expect not tab.is_checked("Reverse")
  tab.click("Reverse")
  tab.click("Apply")
}

test "Pace does what its preview shows, as one step to undo" {
  tab = open_tab("/")
  tab.press("p")
  expect fields(tab) == ("0", "800") and tab.is_visible("Total: 800 ms")
  tab.type("Duration", "400")
  expect tab.texts(css("dialog li")) == [
    "Backdrop 0–150 ms", "Dialog 0–250 ms", "Row 1 83–283 ms", "Row 2 117–317 ms",
    "Row 3 150–350 ms", "Row 4 183–383 ms", "Send button 200–400 ms",
  ]
  tab.click("Apply")
  expect not is_open(tab)
  expect keyframes(tab, "Dialog Y") == [0, 15] and keyframes(tab, "Row 4") == [11, 17, 23]
  tab.click("Hand off")
  expect tab.is_visible("14 moves in 400 ms")
  tab.click("Undo")
  expect saved_scene(tab) == Example.dialog.scene() and tab.is_disabled("Undo")
}

test "the example reversed is handed off as a close, and comes back" {
  set_time_limit(120s)
  tab = open_tab("/")
  tab.click("Handoff table")
  opening = table_rows(tab)
  reverse_all(tab)
  go_to(tab, 30)
  expect tab.value("Y") == "65.9"
  closing = table_rows(tab)
  expect closing.has("Send button Scale 100% 70% 0 ms 400 ms cubic-bezier(0.36, 0, 0.66, -0.56)")
  expect closing.has("Row 4 X 0px 40px 100 ms 400 ms cubic-bezier(0.64, 0, 0.78, 0)")
  expect closing.has("Dialog Y 56px 136px 300 ms 500 ms cubic-bezier(0.8, 0, 0.6, 1)")

  select(tab, "Send button")
  go_to(tab, 5)
  expect tab.texts(css(".presets [aria-pressed=true]")) == ["Wind up"]

  tab.click("CSS")
  for (layout, from, to) in [("Where it starts", 0, 80), ("Where it ends", -80, 0)] {
    tab.click(layout)
    lines = (try copied_css(tab).cut_text("@keyframes dialog-y").1).lines().map(line => "{line}")
    expect lines[1].starts_with("  0% \{ translate: 0 {from}px;")
    expect lines[2] == "  100% \{ translate: 0 {to}px; }"
  }

  reverse_all(tab)
  tab.click("Handoff table")
  expect table_rows(tab) == opening
}

test "Start and Duration follow Covers, which goes by the selection" {
  tab = open_tab("/")
  tab.click("Pace")
  expect tab.texts(css("dialog option")) == [
    "The whole scene",
    "Dialog, with everything inside it",
    "Dialog, Y only",
    "Dialog, Scale only",
    "Dialog, Opacity only",
  ]
  tab.type("Start", "70")
  tab.click("Reverse")
  tab.type("Covers", "Dialog, Y only")
  expect fields(tab) == ("0", "500") and tab.is_checked("Reverse")
  tab.click("Reverse")
  tab.type("Start", "100")
  tab.type("Duration", "260")
  expect tab.texts(css("dialog li")) == ["Dialog 100–367 ms"] and tab.is_visible("Total: 267 ms")
  tab.press("enter")
  expect keyframes(tab, "Dialog Y") == [6, 22] and keyframes(tab, "Dialog Scale") == [0, 30]

  select(tab, "People")
  tab.click("Pace")
  tab.type("Covers", "People, with everything inside it")
  expect fields(tab) == ("150", "550")
  enter(tab, "Start", "500")
  expect tab.value("Length in frames") == "63"
}

test "the preview gives a list's real total" {
  tab = open_tab("/")
  store_scene(tab, fading([0, 3, 6, 9, 12, 15, 18, 21, 24, 27]))
  tab.reload()
  tab.click("Pace")
  tab.type("Duration", "333")
  expect tab.is_visible("Total: 400 ms")
}

test "an icon is previewed and handed off with its row" {
  tab = open_tab("/")
  list = filled_rows(12, begin => [growing("Icon", begin, begin + 12)])
  store_scene(tab, list)
  tab.reload()
  tab.click("Pace")
  tab.type("Duration", "375")
  expect tab.texts(css("dialog li"))[22..].all(row => row.ends_with(" 367–467 ms"))
  tab.click("Apply")
  tab.click("Handoff table")
  expect table_rows(tab).count(row => row.contains(" 367 ms 100 ms ")) == 2
}

test "Cancel, Escape, or Apply with nothing altered changes nothing" {
  tab = open_tab("/")
  for way in ["Cancel", "escape", "Apply"] {
    tab.press("p")
    expect is_open(tab) and fields(tab) == ("0", "800")
    if way != "Apply" { tab.type("Duration", "400") }
    if way == "escape" { tab.press(way) } else { tab.click(way) }
    expect not is_open(tab) and tab.is_disabled("Undo") and selected(tab) == ["Dialog"]
  }
}

test "a refusal takes the preview's place, and leaves nothing to undo" {
  tab = open_tab("/")
  tab.press("p")
  place = tab.bounding_box("Duration")
  for (start, duration, words) in [
    ("9500", "800", "would pass ten seconds"),
    ("-50", "800", "Start can't be negative"),
    ("0", "5", "less than a frame"),
    ("0", "soon", "Duration has to be a number"),
    ("0", "33", "Send button would have two Opacity keyframes"),
  ] {
    tab.type("Start", start)
    enter(tab, "Duration", duration)
    expect tab.has_text(css("dialog .alert"), words) and tab.count(css("dialog li")) == 0
    expect tab.is_disabled("Apply") and tab.bounding_box("Duration") == place
  }

  tab.click("Cancel")
  expect tab.is_disabled("Undo")
}

test "an empty scene has nothing to pace, and a lone keyframe has no duration" {
  tab = open_tab("/")
  choose_from_menu(tab, "New, empty scene")
  tab.click("Pace")
  expect tab.is_visible("There are no keyframes to pace.") and tab.is_disabled("Apply")
  tab.click("Cancel")
  tab.press("shift+b")
  tab.click("X keyframe")
  tab.click("Pace")
  expect tab.is_disabled("Duration")
  enter(tab, "Start", "250")
  expect keyframes(tab, "Box 1 X") == [15]
}

test "the editor's keys do nothing while the dialog is open" {
  tab = open_tab("/")
  enter(tab, "X", "7")
  edited = saved_scene(tab)
  tab.click("Pace")
  tab.focus("Cancel")
  for key in ["delete", "ctrl+z", "k", "s"] { tab.press(key) }
  expect is_open(tab) and saved_scene(tab) == edited
}

test "Apply paces the scene as another tab has left it" {
  (first, second) = (open_tab("/"), open_tab("/"))
  first.click("Pace")
  first.type("Duration", "400")
  second.click("Delete layer")
  expect first.texts(css("dialog li")) == ["Backdrop 0–400 ms"]
  first.click("Apply")
  expect (try saved_scene(second)).key_frames() == [0, 24]
}

test "Pace fits a phone, and leaves the toolbar on one row" {
  tab = open_touch_screen(width: 360, height: 640)
  expect tab.bounding_box("Pace").y.is_near(tab.bounding_box("Undo").y, 4.0)
  tab.tap("Pace")
  tab.type("Duration", "400")
  dialog = tab.bounding_box(role(:dialog))
  expect dialog.x >= 0.0 and dialog.x + dialog.width <= 360.0 and dialog.y + dialog.height <= 640.0
  expect not tab.overflows_horizontally(css("html, dialog, dialog ul"))
  tab.tap("Apply")
  expect saved_scene(tab)?.key_frames().max() == 24
}

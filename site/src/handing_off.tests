import test_tabs { BrowserTab, css, open_tab }
import extra/data_table/clipboard_text
import ./helpers { choose_from_menu, copied_css, enter, go_to, open_laptop, select, table_rows }

with test_tabs

// README.md's worked example.
test "a box's first move goes from an empty scene to the table" {
  tab = open_laptop()
  choose_from_menu(tab, "New, empty scene")
  tab.press("shift+b")
  tab.click("Y keyframe")
  go_to(tab, 18)
  enter(tab, "Y", "150")
  tab.click("Hand off")
  expect table_rows(tab) == ["Box 1 Y 210px 150px 0 ms 300 ms cubic-bezier(0.4, 0, 0.2, 1)"]
}

test "the table shows each move, and is copied in the order that it's sorted" {
  tab = open_tab("/")
  tab.click("Hand off")
  expect tab.is_visible("14 moves in 800 ms")
  shown = table_rows(tab)
  expect shown.has("Dialog Y 136px 56px 0 ms 500 ms cubic-bezier(0.4, 0, 0.2, 1)")
  expect shown.has("Row 1 X 40px 0px 150 ms 400 ms cubic-bezier(0.22, 1, 0.36, 1)")

  tab.click("Copy as Markdown")
  lines = (try tab.copied()).lines()
  expect lines.size == 16
  expect lines[15]
    == "| Send button | Opacity | 0% | 100% | 400 | 150 | cubic-bezier(0.22, 1, 0.36, 1) |"
  tab.click("Duration")
  tab.click("Copy for a spreadsheet")
  cells = clipboard_text.read(try tab.copied())[1]
  expect cells
    == ["Send button", "Opacity", "0", "100", "%", "400", "150", "cubic-bezier(0.22, 1, 0.36, 1)"]
}

test "Easing stands clear of Duration" {
  tab = open_tab("/")
  tab.click("Hand off")
  duration = tab.bounding_boxes(css("tbody tr > :nth-child(6)"))[0]
  easing = tab.bounding_boxes(css("tbody .curve"))[0]
  expect easing.x - (duration.x + duration.width) >= 32.0
}

test "a split move is handed off as its two halves" {
  tab = open_tab("/")
  go_to(tab, 15)
  tab.click("Y keyframe")
  tab.click("Handoff table")
  halves = table_rows(tab).filter(row => row.starts_with("Dialog Y"))
  expect halves == [
    "Dialog Y 136px 73.96px 0 ms 250 ms cubic-bezier(0.555, 0, 0.532, 0.62)",
    "Dialog Y 73.96px 56px 250 ms 250 ms cubic-bezier(0.207, 0.581, 0.509, 1)",
  ]
}

test "the stylesheet has the same timing" {
  tab = open_tab("/")
  tab.click("CSS")
  expect copied_css(tab).contains("row-3-x 400ms 250ms both,\n    row-3-opacity 200ms 250ms both;")
}

test "the stylesheet's layout can be chosen, and outlasts a look at another tab" {
  tab = open_tab("/")
  tab.click("CSS")
  expect tab.attribute("Where it ends", "aria-pressed") == "true"
  expect copied_css(tab).starts_with("/* Lay each element out where it ends up.")
  tab.click("Where it starts")
  tab.click("Timeline")
  tab.click("CSS")
  expect tab.attribute("Where it starts", "aria-pressed") == "true"
  expect copied_css(tab).starts_with("/* Lay each element out where it starts.")
  expect copied_css(tab).contains(`100% { translate: 0 -80px; }`) and tab.is_disabled("Undo")
}

// The table's rows, and the CSS from each layout.
fn handed_off(tab: BrowserTab) -> (List<Text>, List<Text>) {
  tab.click("Handoff table")
  table = table_rows(tab)
  tab.click("CSS")
  sheets = ["Where it ends", "Where it starts"].map(layout => {
    tab.click(layout)
    copied_css(tab)
  })

  (table, sheets)
}

test "an origin changes only its layer's Scale row and rule, and outlasts Pace" {
  set_time_limit(120s)
  tab = open_tab("/")
  (old_table, old_sheets) = handed_off(tab)
  tab.type("Origin", "Top")
  select(tab, "Row 1")
  tab.type("Origin", "Left")
  (table, sheets) = handed_off(tab)
  expect table == old_table.map(row => row.replace("Dialog Scale", "Dialog Scale from top"))
  expect table.has("Dialog Scale from top 70% 100% 0 ms 500 ms cubic-bezier(0.4, 0, 0.2, 1)")
  ending = "dialog-opacity 200ms 0ms both;\n"
  expect sheets != old_sheets
    and sheets == old_sheets.map(it => it.replace(ending, ending + "  transform-origin: top;\n"))

  tab.click("Pace")
  tab.click("Reverse")
  tab.click("Apply")
  tab.click("Handoff table")
  expect table_rows(tab)
    .has("Dialog Scale from top 100% 70% 300 ms 500 ms cubic-bezier(0.8, 0, 0.6, 1)")
  expect tab.texts(css("tbody .tint-scale")) == ["Scale", "Scale from top"]
}

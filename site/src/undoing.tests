import test_tabs { BrowserTab, css, open_tab }
import ./helpers { choose_from_menu, drawn, enter, saved_scene, select, selected, sheet_item }
import ./rules/scene { Scene }

with test_tabs

test "changes can be undone and redone, and outlast a reload" {
  tab = open_tab("/")
  select(tab, "Row 4")
  tab.click("Duplicate")
  expect selected(tab) == ["Row 5"]
  select(tab, "People")
  tab.press("backspace")
  expect tab.count(drawn("Avatar")) == 0
  tab.press("ctrl+z")
  tab.click("Undo")
  expect tab.count(drawn("Avatar")) == 4 and tab.is_disabled("Undo")
  tab.click("Redo")
  tab.reload()
  expect tab.count(drawn("Avatar")) == 5
}

test "Undo can't erase what another tab did" {
  (first, second) = (open_tab("/"), open_tab("/"))
  select(first, "Row 1")
  first.click("Delete layer")
  select(second, "Row 2")
  second.click("Delete layer")
  expect first.count(drawn("Avatar")) == 2 and first.is_disabled("Undo")
}

// Holds Shift and Right, so that each pixel is a step.
fn nudge(tab: BrowserTab, steps: Int) {
  for key in ["shift", "right"] { tab.key_down(key) }
  for _ in 1..steps { tab.key_repeat("right") }
  for key in ["right", "shift"] { tab.key_up(key) }
}

// Undoes or redoes until the button is disabled, and returns the scene after each step.
fn exhaust(tab: BrowserTab, button: Str) -> List<Scene?> {
  var scenes = List<Scene?>()
  while tab.is_enabled(button) {
    tab.press(if button == "Undo" { "ctrl+z" } else { "ctrl+shift+z" })
    scenes.push(saved_scene(tab))
  }

  scenes
}

test "Undo brings a replaced scene back after more than 200 steps" {
  set_time_limit(480s)
  tab = open_tab("/")
  enter(tab, "X", "333")
  dialog = saved_scene(tab)
  choose_from_menu(tab, sheet_item)
  tab.click("Replace")
  select(tab, "Sheet")
  nudge(tab, 205)
  expect tab.value("X") == "405"
  expect exhaust(tab, "Undo").has(dialog)
  _ = exhaust(tab, "Redo")
  expect tab.value("X") == "405"
}

test "an edit in another tab ends Undo, as the notice after a Replace says" {
  (first, second) = (open_tab("/"), open_tab("/"))
  choose_from_menu(first, sheet_item)
  expect first.is_enabled("Undo")
    and first.has_text(css("body"), "An edit in another tab ends Undo.")
  enter(second, "Length in frames", "90")
  expect first.is_disabled("Undo")
}

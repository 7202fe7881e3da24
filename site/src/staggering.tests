import test_tabs { css, open_tab }
import ./helpers { go_to, keyframes, saved_scene, select, store_scene, transform_of }
import ./rules/stagger { trio }

with test_tabs

test "a stagger does what its preview shows, as one step to undo" {
  tab = open_tab("/")
  select(tab, "People")
  tab.click("Stagger")
  tab.type("Gap", "6")
  tab.type("Order", "Last to first")
  expect tab.texts(css("dialog .delay")) == ["450 ms", "350 ms", "250 ms", "150 ms"]
  expect tab.is_visible("This replaces their keyframes for X, Opacity.")
  tab.click("Stagger 4 layers")
  go_to(tab, 27)
  expect keyframes(tab, "Row 1") == [27, 39, 51] and keyframes(tab, "Row 4") == [9, 21, 33]
  expect transform_of(tab, "Row 1") == "translate(40 0) scale(1)"
  tab.click("Undo")
  expect keyframes(tab, "Row 4") == [18, 30, 42] and tab.is_disabled("Undo")
}

test "the dialog offers the list that's inside the selection, and Cancel changes nothing" {
  tab = open_tab("/")
  tab.press("s")
  expect tab.texts(css("dialog li > :first-child")) == ["Row 1", "Row 2", "Row 3", "Row 4"]
  tab.type("Gap", "9")
  tab.click("Cancel")
  expect tab.is_disabled("Undo")
}

test "an item at 100% takes the origin of a Scale move, and one Undo takes it back" {
  tab = open_tab("/")
  store_scene(tab, trio())
  select(tab, "A")
  tab.click("Stagger")
  tab.click("Stagger 3 layers")
  go_to(tab, 9)
  expect transform_of(tab, "B") == "translate(0 60) scale(0.5)"
  for (name, origin) in [("B", "left"), ("C", "center")] {
    select(tab, name)
    expect tab.value("Origin") == origin
  }

  tab.click("Undo")
  expect saved_scene(tab) == trio()
}

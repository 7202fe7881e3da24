import test_tabs { BrowserTab, css, open_tab, role }
import ./helpers { go_to, open_touch_screen, saved_scene, select, store_scene, transform_of }
import ./rules/examples { Example }
import ./rules/origin { Origin, menu }
import ./rules/scene { named }

with test_tabs

fn mark(tab: BrowserTab) -> Text? {
  if tab.count(css("#stage .origin")) == 0 { return none }
  tab.attribute(css("#stage .origin"), "transform")
}

// The selected layer's top left corner on the stage.
fn corner(tab: BrowserTab) -> List<F64> {
  ["x", "y"].filter_map(
    name => tab.attribute(css("#stage .outline"), name)?.to_float()?.round_to(1)
  )
}

test "a menu is drawn about each origin, and its X and Y stay as they are" {
  set_time_limit(120s)
  tab = open_tab("/")
  store_scene(tab, menu(:center))
  select(tab, "Menu")
  expect tab.texts(css(".fields option")) == [
    "Top left", "Top", "Top right", "Left", "Center", "Right", "Bottom left", "Bottom",
    "Bottom right",
  ]

  go_to(tab, 6)
  for (label, drawn_at, marked_at) in [
    ("Top left", "100 100", some("translate(100 100)")),
    ("Top", "125 100", some("translate(200 100)")),
    ("Right", "150 130", some("translate(300 220)")),
    ("Bottom right", "150 160", some("translate(300 340)")),
    ("Center", "125 130", none),
  ] {
    tab.type("Origin", label)
    expect transform_of(tab, "Menu") == "translate({drawn_at}) scale(0.75)"
    expect mark(tab) == marked_at and (tab.value("X"), tab.value("Y")) == ("100", "100")
  }
}

test "a dialog scales from its top with its contents and its ghosts, until one Undo" {
  tab = open_tab("/")
  expect corner(tab) == [226.7, 73.1] and tab.value("Origin") == "center"
  tab.type("Origin", "Top")
  expect corner(tab) == [226.7, 65.9] and mark(tab)?.starts_with("translate(400 65.9") == true
  ghost = try tab.attribute(css(".outlines [data-ghost='Dialog -9']"), "transform")
  go_to(tab, 9)
  expect transform_of(tab, "Dialog") == ghost
  go_to(tab, 30)
  expect transform_of(tab, "Dialog") == "translate(220 56) scale(1)"

  go_to(tab, 18)
  select(tab, "Title")
  expect corner(tab) == [249.8, 87.1] and mark(tab) is none
  tab.click("Undo")
  expect corner(tab) == [249.8, 94.3]
  expect saved_scene(tab) == Example.dialog.scene() and tab.is_disabled("Undo")
}

test "choosing an origin changes nothing else, and each choice from the list takes one Undo" {
  tab = open_tab("/")
  tab.type("Origin", "Top")
  tab.type("Origin", "Left")
  tab.click("Undo")
  var wanted = Example.dialog.scene()
  id = named(wanted, "Dialog").id
  wanted.change_layer(id, layer => layer.look.origin = :top)
  expect saved_scene(tab) == wanted
}

test "the keyboard alone can choose an origin, and its steps take one Undo" {
  tab = open_tab("/")
  tab.press_in("Height", "tab")
  expect tab.is_focused("Origin")
  for _ in 0..3 { tab.press("up") }
  expect tab.value("Origin") == "top" and corner(tab) == [226.7, 65.9]
  for key in ["tab", "shift+tab", "end"] { tab.press(key) }
  expect tab.value("Origin") == "bottom_right" and tab.value("Frame") == "18"
  tab.press("ctrl+z")
  expect tab.value("Origin") == "top"
  tab.press("ctrl+z")
  expect saved_scene(tab) == Example.dialog.scene() and tab.is_disabled("Undo")
}

test "steps through the Parent field and then through Origin don't take each other back" {
  tab = open_tab("/")
  select(tab, "Title")
  tab.press_in("Parent", "up")
  parent = tab.value("Parent")
  tab.press_in("Origin", "up")
  expect (tab.value("Parent"), tab.value("Origin")) == (parent, "left")
  tab.press_in("Parent", "up")
  expect tab.value("Parent") != parent and tab.value("Origin") == "left"
}

test "a finger can choose an origin" {
  tab = open_touch_screen(width: each(360, 820, 850))
  tab.tap(role(:tab, "Inspector"))
  tab.tap("Origin")
  expect tab.is_focused("Origin")
  tab.type("Origin", "Top")
  expect corner(tab) == [226.7, 65.9] and not tab.overflows_horizontally(css("html, aside"))
}

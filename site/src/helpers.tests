// Steps and questions that the page tests share.
import json
import test_tabs { BrowserTab, css, open_blank_tab }
import ./rules/scene { Scene }

// Opens the example in a window that takes touch, as well as a mouse and keys. Two tabs share their
// storage unless they name different browsers.
pub fn open_touch_screen(width: Int = 1280, height: Int = 800, browser: Str = "tab") -> BrowserTab {
  tab = open_blank_tab(browser: browser)
  tab.add_touch_screen()
  tab.visit("/")
  tab.resize(width, height)
  tab
}

// The window that the cases about presses, fields and README's example were written for.
pub fn open_laptop() -> BrowserTab { open_touch_screen(width: 1440, height: 900) }

pub fn enter(tab: BrowserTab, field: Str, text: Str) {
  tab.type(field, text)
  tab.press("enter")
}

pub fn go_to(tab: BrowserTab, frame: Int) { enter(tab, "Frame", "{frame}") }

pub fn saved_scene(tab: BrowserTab) -> Scene? {
  json.try_decode<Scene>(try tab.stored(:unsent, "scene"))
}

// The page hears of this as it would of another tab's change.
pub fn store_scene(tab: BrowserTab, scene: Scene) {
  tab.store(:unsent, "scene", json.encode(scene))
}

pub const sheet_item = "Example: Action sheet, ready to stagger"

pub fn choose_from_menu(tab: BrowserTab, item: Str) {
  tab.click("Scene")
  tab.click(item)
}

// The handoff table has to be showing.
pub fn table_rows(tab: BrowserTab) -> List<Text> { tab.texts(css("tbody tr")) }

pub fn copied_css(tab: BrowserTab) -> Text {
  tab.click(css(".source button:not([aria-pressed])"))
  tab.copied() else panic("the button copies")
}

pub fn drawn(name: Str) -> Text { css("[data-layer='{name}']") }

// How a layer is drawn inside its parent.
pub fn transform_of(tab: BrowserTab, name: Str) -> Text? { tab.attribute(drawn(name), "transform") }

pub fn in_tree(name: Str) -> Text { css("[role=treeitem] .name", text: name) }

pub fn select(tab: BrowserTab, name: Str) { tab.click(in_tree(name)) }

pub fn selected(tab: BrowserTab) -> List<Text> {
  tab.texts(css("[role=treeitem][aria-selected=true] .name"))
}

pub fn is_inside(tab: BrowserTab, name: Str, parent: Str) -> Bool {
  tab.attribute(css("#stage :has(> [data-layer='{name}'])"), "data-layer") == parent
}

pub fn lane(name: Str) -> Text { css("[data-lane='{name}']") }

// Points at a frame of the ruler or of a lane, in a scene that has 60.
pub fn point_at_frame(tab: BrowserTab, target: Str, frame: Int) {
  tab.point_at(target, tab.bounding_box(target).width * F64(frame) / 60.0, 11.0)
}

// The frames at which a lane's keyframes are drawn, in a scene that has 60.
pub fn keyframes(tab: BrowserTab, name: Str) -> List<Int> {
  keys = css("[data-lane='{name}'] .key")
  if tab.count(keys) == 0 { return [] }
  track = tab.bounding_box(lane(name))
  tab.bounding_boxes(keys)
    .map(key => ((key.x + key.width / 2.0 - track.x) / track.width * 60.0).round().to_int_clamped())
}

pub fn graph(tab: BrowserTab, name: Str) -> Text? {
  tab.attribute(css("[data-lane='{name}'] polyline"), "points")
}

// Presses at one point of a drawing and moves to another, without letting go.
pub fn pull(tab: BrowserTab, target: Str, from: (F64, F64), to: (F64, F64)) {
  tab.point_at(target, from.0, from.1)
  tab.pointer_down()
  tab.point_at(target, to.0, to.1)
}

pub fn sweep(tab: BrowserTab, target: Str, from: (F64, F64), to: (F64, F64)) {
  pull(tab, target, from, to)
  tab.pointer_up()
}

// Steps and questions that the page tests share.
import test_tabs { BrowserTab, css }

pub fn enter(tab: BrowserTab, field: Str, text: Str) {
  tab.type(field, text)
  tab.press("enter")
}

pub fn go_to(tab: BrowserTab, frame: Int) { enter(tab, "Frame", "{frame}") }

pub fn drawn(name: Str) -> Text { css("[data-layer='{name}']") }

// How a layer is drawn inside its parent.
pub fn transform_of(tab: BrowserTab, name: Str) -> Text? { tab.attribute(drawn(name), "transform") }

pub fn in_tree(name: Str) -> Text { css("[role=treeitem] .name", text: name) }

pub fn select(tab: BrowserTab, name: Str) { tab.click(in_tree(name)) }

pub fn selected(tab: BrowserTab) -> List<Text> {
  tab.texts(css("[role=treeitem][aria-selected=true] .name"))
}

pub fn is_inside(tab: BrowserTab, name: Str, parent: Str) -> Bool {
  tab.attribute(css("#stage :has(> [data-layer='{name}'])"), "data-layer") == parent
}

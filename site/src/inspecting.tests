import test_tabs { css, open_tab }
import ./helpers {
  drawn, enter, go_to, is_inside, keyframes, open_laptop, select, sweep, transform_of,
}

with test_tabs

test "a value only makes keyframes once its diamond has been pressed" {
  tab = open_tab("/")
  select(tab, "Title")
  go_to(tab, 10)
  enter(tab, "X", "100")
  expect keyframes(tab, "Title X") == []
  tab.click("X keyframe")
  go_to(tab, 30)
  enter(tab, "X", "150")
  enter(tab, "X", "200")
  expect keyframes(tab, "Title X") == [10, 30]
  go_to(tab, 20)
  expect tab.value("X") == "177.6" and transform_of(tab, "Title") == "translate(177.56 22) scale(1)"
  tab.click("X keyframe")
  tab.click("X keyframe")
  expect keyframes(tab, "Title X") == [10, 30] and tab.value("X") == "177.6"
}

test "an entry that's out of range, blank or no number does no harm" {
  tab = open_tab("/")
  select(tab, "Title")
  enter(tab, "Opacity", "250")
  enter(tab, "Y", "")
  enter(tab, "Width", "0")
  enter(tab, "Label name", "  ")
  expect ["Opacity", "Y", "Width", "Label name"].map(it => tab.value(it))
    == ["100", "22", "312", "Title"]
  expect tab.is_disabled("Undo")
}

test "an entry that's left half typed goes to its own layer" {
  tab = open_tab("/")
  select(tab, "Title")
  tab.type("Words", "Hello")
  select(tab, "Hint")
  expect tab.texts(drawn("Title")) == ["Hello"]
    and tab.value("Words") == "They'll get a link by email."
}

test "a label's size is refused out of range, and with no words it shows its name" {
  tab = open_laptop()
  words = css("[data-layer='Title'] text")
  select(tab, "Title")
  enter(tab, "Size", "2")
  expect tab.attribute(words, "font-size") == "21" and tab.is_disabled("Undo")
  tab.press("escape")
  expect tab.value("Size") == "21"
  enter(tab, "Size", "30")
  expect tab.attribute(words, "font-size") == "30"
  enter(tab, "Words", "")
  expect tab.texts(words) == ["Title"]
  for _ in 0..2 { tab.click("Undo") }
  expect tab.value("Size") == "21" and tab.is_disabled("Undo")
}

test "a box can be restyled" {
  tab = open_tab("/")
  enter(tab, "Radius", "999")
  tab.type("Color", "#102030")
  tab.press_in("Shadow", "space")
  shape = css("[data-layer='Dialog'] > rect")
  expect tab.attribute(shape, "rx") == "180" and tab.attribute(shape, "fill") == "#102030ff"
  expect not tab.is_checked("Shadow") and tab.is_visible("Play")
}

test "a parent can be chosen from a list, which leaves out what's in the layer" {
  tab = open_tab("/")
  select(tab, "People")
  expect tab.count(css("option"), showing: "in People") == 0
  select(tab, "Send button")
  expect tab.count(css("option"), showing: "in People") == 4
  tab.type("Parent", "People, in Dialog")
  expect is_inside(tab, "Send button", "People")
    and (tab.value("X"), tab.value("Y")) == ("0", "228")
  expect tab.is_visible(
    "Send button has a new parent, and keeps its place and opacity on every frame."
  )
}

test "a card that leaves the app by the Parent field stays behind the backdrop" {
  tab = open_tab("/")
  go_to(tab, 0)
  sweep(tab, css("#stage"), (700.0, 400.0), (700.0, 400.0))
  tab.type("Parent", "The stage")
  expect tab.count(css("[data-layer='App'] ~ [data-layer='Card 6'] ~ [data-layer='Backdrop']")) == 1
}

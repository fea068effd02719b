import test_tabs { css, open_tab }
import ./house { shelve }

with test_tabs

test "the child goes and stands by whatever is most tempting" {
  tab = open_tab("/")
  expect tab.texts(css(".outlook dd")) == ["Toolbox", "Radio, by 10 cm"]
  expect tab.attribute(css("#room-study .child"), "data-height") == "75"
  shelve(tab, "Radio", "bed")
  expect tab.texts(css(".outlook dd")) == ["Radio", "Seashell, by 20 cm"]
  expect tab.count(css(".room .child")) == 1 and tab.count(css("#room-bedroom .child")) == 1
  expect tab.attribute(css(".sparkles"), "transform") == "translate(72 -48)"
}

test "in a narrow window, Tab doesn't leave the paintbox behind the controls" {
  tab = open_tab("/")
  tab.resize(800, 600)
  while not tab.is_focused("Paintbox") { tab.press("tab") }
  expect not tab.bounding_box("Paintbox").overlaps(tab.bounding_box(css(".controls")))
}

test "on a phone, the notice about three moves doesn't cover the button that gives them back" {
  tab = open_tab("/")
  tab.resize(390, 700)
  shelve(tab, "Fiddle", "bed")
  shelve(tab, "Clock", "armchair")
  shelve(tab, "Atlas", "apple crate")
  shelve(tab, "Seashell", "picture ledge")
  expect not tab.bounding_box(css(".toast")).overlaps(tab.bounding_box("Put everything back"))
}

test "the name and the look are kept, and a blank name gets a default" {
  tab = open_tab("/")
  tab.type("Your child's name", "  ")
  expect tab.is_visible("Wren at 1")
  tab.type("Your child's name", "Émile ")
  tab.click("Dark curls")
  tab.reload()
  expect tab.is_visible("Émile at 1") and tab.attribute("Dark curls", "aria-pressed") == "true"
}

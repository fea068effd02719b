import test_tabs { css, open_tab }
import ./house { pass_years, shelve }

with test_tabs

test "each year leaves a mark at the child's height, with what was found" {
  tab = open_tab("/")
  expect tab.count(css(".mark")) == 0
  pass_years(tab, 2)
  expect tab.texts(css(".mark")) == ["1", "2"]
  expect tab.attribute("Age 2", "data-tip") == "86 cm: seed packets"
  expect tab.count(css(`.pencil[d^="M 3 -75 "], .pencil[d^="M 21 -86 "]`)) == 2
  expect tab.count(css(".faint")) == 1 and tab.count(css(`.faint[d^="M 3 -95 "]`)) == 1
}

test "a mark opens its year as it was, whatever has been moved since" {
  tab = open_tab("/")
  shelve(tab, "Old letters", "bed")
  pass_years(tab, 4)
  shelve(tab, "Old letters", "picture ledge")
  tab.reload()
  tab.click("Age 1")
  expect tab.texts(css(".circumstances")) == ["A first discovery, on the bed"]
  expect tab.has_text(css(".passage"), "the gap behind the skirting board")
  tab.press("escape")
  tab.click("Age 4")
  expect tab.texts(css(".circumstances"))[0] == "First found at 1, and now on the bed"
  expect tab.texts(css(".passage"))[0].contains("oh, the stamps")
}

test "a mark's button sits on its pencil line" {
  tab = open_tab("/")
  pass_years(tab, 1)
  (button, line) = (tab.bounding_box("Age 1"), tab.bounding_box(css(".pencil:not(.faint)")))
  expect (button.y + button.height - line.y).abs() < 2.0
}

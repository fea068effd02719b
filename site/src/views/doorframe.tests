import json
import random
import test_tabs { BrowserTab, css, open_tab }
import ../helpers { open_saved, pass_years, put_everything_out_of_reach, shelve }
import ../rules/hallway as hallway_rules { Hallway, Upbringing }
import ../rules/samples { game_after }

with test_tabs

test "each year leaves a mark at the child's height, with what was found" {
  tab = open_tab("/")
  expect tab.count(css(".mark")) == 0
  pass_years(tab, 2)
  expect tab.texts(css(".mark")) == ["1", "2"]
  expect tab.attribute("Age 2", "data-tip") == "86 cm: seed packets"
  expect tab.count(css(`.pencil[d^="M 3 -75 "], .pencil[d^="M 21 -86 "]`)) == 2
  expect tab.count(css(".faint")) == 1 and tab.count(css(`.faint[d^="M 3 -95 "]`)) == 1
}

test "even a quiet year leaves a mark, which the doorframe invites you to touch" {
  tab = open_tab("/")
  put_everything_out_of_reach(tab)
  expect tab.texts(css(".invitation")) == ["One mark for every birthday"]
  pass_years(tab, 1)
  expect tab.attribute("Age 1", "data-tip") == "75 cm: a quiet year"
  expect tab.texts(css(".invitation")) == ["Touch a mark to remember"]
}

test "a mark opens its year as it was, whatever has been moved since" {
  tab = open_tab("/")
  shelve(tab, "Old letters", "bed")
  pass_years(tab, 4)
  shelve(tab, "Old letters", "picture ledge")
  tab.reload()
  tab.click("Age 1")
  expect tab.texts(css(".circumstances")) == ["A first discovery, on the bed"]
  expect tab.has_text(css(".passage"), "the gap behind the skirting board")
  tab.press("escape")
  tab.click("Age 4")
  expect tab.texts(css(".circumstances"))[0] == "First found at 1, and now on the bed"
  expect tab.texts(css(".passage"))[0].contains("oh, the stamps")
}

test "a mark's button sits on its pencil line" {
  tab = open_tab("/")
  pass_years(tab, 1)
  (button, line) = (tab.bounding_box("Age 1"), tab.bounding_box(css(".pencil:not(.faint)")))
  expect (button.y + button.height - line.y).abs() < 2.0
}

fn finished_as(name: Str) -> Text {
  json.encode(Hallway(first: Upbringing { ..Upbringing(), name, game: game_after([]) }))
}

// How tall the name is, in lines of the largest writing.
fn lines_of_name(tab: BrowserTab) -> F64 {
  tab.bounding_box(css(".name")).height / (tab.bounding_box(css(".doorframe")).width * 0.12 * 1.15)
}

fn expect_name_clear(tab: BrowserTab, name: Str) {
  expect tab.texts(css(".name")) == [name] and not tab.overflows_horizontally(css(".name"))
  written = tab.bounding_box(css(".name"))
  expect written.y >= tab.bounding_box(css(".doorframe")).y
  for mark in tab.bounding_boxes(css(".mark, .pencil")) {
    expect written.y + written.height <= mark.y
  }
}

test "a long name is all on the doorframe and touches no mark, and a short one is as large as ever" {
  set_time_limit(120s)
  name = each("Jean-Christophe", "Anne-Marie Smith", "WWWWWWWWWWWWWWWW", "Wren")
  tab = open_saved("hallway", finished_as(name))
  for (width, height) in [(1280, 900), (1366, 650), (390, 800)] {
    tab.resize(width, height)
    expect_name_clear(tab, name)
    if name == "Wren" { expect (lines_of_name(tab) - 1.0).abs() < 0.01 }
  }
}

test "any name that the box accepts fits above the marks, and isn't shrunk to nothing" {
  set_time_limit(240s)
  (width, height) = each((320, 568), (800, 600), (1000, 500), (1920, 1200))
  letters: List<Text> = ["W", "W", "W", "m", "e", "i", " ", "-", "漢", "ש", "☕", "‱"]
  var rng = random.new(width)
  drawn =
    List.filled_by(12, _ => List.filled_by(16, _ => letters[rng.below(letters.size)]).join(""))

  tab = open_saved("hallway", finished_as("Wren"))
  tab.resize(width, height)
  for name in drawn + ["W".repeat(16), "‱".repeat(16), "WW WWWWWWW WWWWW", "W WWWW W", "Jo"] {
    tab.store(:local, "hallway", finished_as(name))
    expect_name_clear(tab, name.words().list().join(" "))
    expect lines_of_name(tab) > 0.99 and not tab.overflows_horizontally(css("html"))
  }

  expect lines_of_name(tab) < 1.01
}

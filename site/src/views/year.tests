import json
import test_tabs { BrowserTab, css, open_tab }
import ../rules/hallway as hallway_rules { Hallway }
import ./hallway { do_differently, open_childhood, open_saved, paint_over }
import ./house as house_view { pass_years, shelve }

with test_tabs

test "the child goes and stands by whatever is most tempting" {
  tab = open_tab("/")
  expect tab.texts(css(".outlook dd")) == ["Toolbox", "Radio, by 10 cm"]
  expect tab.attribute(css("#room-study .child"), "data-height") == "75"
  shelve(tab, "Radio", "bed")
  expect tab.texts(css(".outlook dd")) == ["Radio", "Seashell, by 20 cm"]
  expect tab.count(css(".room .child")) == 1 and tab.count(css("#room-bedroom .child")) == 1
  expect tab.attribute(css(".sparkles"), "transform") == "translate(72 -48)"
}

test "in a narrow window, Tab doesn't leave the paintbox behind the controls" {
  tab = open_tab("/")
  tab.resize(800, 600)
  while not tab.is_focused("Paintbox") { tab.press("tab") }
  expect not tab.bounding_box("Paintbox").overlaps(tab.bounding_box(css(".controls")))
}

test "on a phone, the notice about three moves doesn't cover the button that gives them back" {
  tab = open_tab("/")
  tab.resize(390, 700)
  shelve(tab, "Fiddle", "bed")
  shelve(tab, "Clock", "armchair")
  shelve(tab, "Atlas", "apple crate")
  shelve(tab, "Seashell", "picture ledge")
  expect not tab.bounding_box(css(".toast")).overlaps(tab.bounding_box("Put everything back"))
}

test "the name and the look are kept, and a blank name gets a default" {
  tab = open_tab("/")
  tab.type("Your child's name", "  ")
  expect tab.is_visible("Wren at 1")
  tab.type("Your child's name", "Émile ")
  tab.click("Dark curls")
  tab.reload()
  expect tab.is_visible("Émile at 1") and tab.attribute("Dark curls", "aria-pressed") == "true"
}

// No. 1 is at 11, and the matches have just been moved.
fn open_number_one() -> BrowserTab {
  moves: List<(Int, Move)> = [
    (7, :shelve(:letters, :bed)), (8, :shelve(:fiddle, :crate)), (8, :carry(:stool, :study)),
    (10, :shelve(:radio, :mantel)), (10, :carry(:ladder, :kitchen)),
    (11, :shelve(:matches, :ledge)),
  ]
  var hallway = Hallway()
  for (age, move) in moves {
    hallway.change_open(open => {
      while open.game.age() < age { open.game.pass_a_year() }
      _ = open.game.rearrange(move)
    })
  }

  open_saved("hallway", json.encode(hallway))
}

fn last_time(tab: BrowserTab) -> Text? { tab.texts(css("#last-time")).first() }

test "a copy says what its own original moved, in each year that has gone by there" {
  set_time_limit(120s)
  tab = open_number_one()
  expect last_time(tab) is none
  do_differently(tab, 7)
  tab.click("Put everything back")
  shelve(tab, "Telescope", "armchair")
  for line in [
    "Last time: old letters to the bed.",
    "Last time: fiddle to the apple crate, stool to the study.",
    "Last time: nothing moved.",
    "Last time: radio to the mantelpiece, clock to the cabinet, stepladder to the kitchen.",
  ] {
    expect last_time(tab) == line
    pass_years(tab, 1)
  }

  expect last_time(tab) is none
  open_childhood(tab, 1)
  pass_years(tab, 1)
  open_childhood(tab, 2)
  expect last_time(tab) == "Last time: matches to the picture ledge."
  do_differently(tab, 7)
  expect last_time(tab) == "Last time: telescope to the armchair."
  paint_over(tab, 2)
  expect last_time(tab) is none
}

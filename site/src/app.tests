import test_tabs { css, open_blank_tab, open_tab }
import ./rules/game { save_of }
import ./rules/house as plan { Move }
import ./views/house { pass_years, shelve }

with test_tabs

test "two tabs raise one child, and share the year's moves" {
  (one, other) = (open_tab("/"), open_tab("/"))
  other.click("Clock")
  shelve(one, "Fiddle", "bed")
  expect other.count(css(".vacancy")) == 0
  shelve(other, "Clock", "armchair")
  expect one.is_visible("1 move left")
}

test "an open scene closes when another tab starts again" {
  (one, other) = (open_tab("/"), open_tab("/"))
  one.click("Let the year go by")
  other.click("Start another childhood")
  other.click("Paint over it")
  expect one.count(css(".scene")) == 0 and one.is_visible("Wren at 1")
}

test "a damaged save gives a new game" {
  tab = open_blank_tab()
  tab.store(:local, "childhood", `{"game":{"years":7}}`)
  tab.visit("/")
  pass_years(tab, 1)
  expect tab.is_visible("Wren at 2")
}

test "a save that moved four things in a year gives a new game, and is set aside" {
  var moves: List<Move> = [:shelve(:fiddle, :bed), :shelve(:seeds, :crate), :carry(:stool, :study)]
  is_fair = each(true, false)
  if not is_fair { moves.push(:shelve(:letters, :armchair)) }
  saved = "\{\"game\":{save_of([[], moves, []])}}"
  tab = open_blank_tab()
  tab.store(:local, "childhood", saved)
  tab.visit("/")
  pass_years(tab, 1)
  expect tab.is_visible(if is_fair { "Wren at 5" } else { "Wren at 2" })
  expect (tab.stored(:local, "childhood.unread") == saved) == not is_fair
}

test "the game goes on when it can't be saved" {
  tab = open_tab("/")
  tab.set_storage_full(true)
  shelve(tab, "Fiddle", "bed")
  pass_years(tab, 2)
  expect tab.is_visible("Wren at 3") and tab.attribute("Age 1", "data-tip") == "75 cm: fiddle"
}

test "the page and its scenes fit a phone" {
  tab = open_tab("/")
  tab.resize(360, 740)
  tab.type("Your child's name", "Wolfeschlegelste")
  expect not tab.overflows_horizontally(css("html"))
  tab.click("Let the year go by")
  expect not tab.overflows_horizontally(css(".scene"))
}

test "clicking at random breaks nothing" {
  set_time_limit(120s)
  open_tab("/").run_random_steps(60)
}

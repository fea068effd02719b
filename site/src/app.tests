import test_tabs { css, open_tab }
import ./helpers { open_game, pass_years, place_of }
import ./rules/samples { game_after }

with test_tabs

test "the example in README.md goes as it says" {
  tab = open_tab("/")
  expect tab.is_visible("Wren at 1") and tab.is_visible("75 cm tall, and can reach 90 cm")
  expect tab.texts(css("#eyeing")) == ["Toolbox"] and tab.count(css("#room-study .sparkles")) == 1
  expect place_of(tab, "Fiddle") == "on the wardrobe"
  tab.click("Fiddle")
  expect tab.is_visible("Not found yet. Out of reach by 95 cm. Tall enough at 13.")
  tab.click("Put it on the bed")
  expect tab.is_visible("2 moves left") and tab.count(css("#room-bedroom .sparkles")) == 1
  tab.click("Let the year go by")
  expect tab.texts(css(".scene :is(h2, .circumstances, .passage)")) == [
    "When I was 1",
    "A first discovery, on the bed",
    "I'm told I sat on the fiddle and it spoke. I got off, thought about it, and sat on it again.",
  ]
  tab.click("Carry on")
  expect tab.is_visible("Wren at 2") and tab.count(css(".mark")) == 1
}

test "whatever has a tooltip can be reached by Tab" {
  tab = if each(true, false) { open_game(game_after([])) } else { open_tab("/") }
  if tab.count("Let the year go by") > 0 {
    pass_years(tab, 1)
    tab.click("Fiddle")
  }

  tips = tab.count(css("[data-tip]"))
  expect tips > 14
  expect tab.count(css(`button[data-tip]:enabled:not([tabindex]), [data-tip][tabindex="0"]`))
    == tips
}

test "clicking at random breaks nothing" {
  set_time_limit(120s)
  open_tab("/").run_random_steps(60)
}

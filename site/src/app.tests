import test_tabs { css, open_tab }
import ./helpers { open_game, pass_years }
import ./rules/samples { game_after }

with test_tabs

test "whatever has a tooltip can be reached by Tab" {
  tab = if each(true, false) { open_game(game_after([])) } else { open_tab("/") }
  if tab.count("Let the year go by") > 0 {
    pass_years(tab, 1)
    tab.click("Fiddle")
  }

  tips = tab.count(css("[data-tip]"))
  expect tips > 14
  expect tab.count(css(`button[data-tip]:enabled:not([tabindex]), [data-tip][tabindex="0"]`))
    == tips
}

test "clicking at random breaks nothing" {
  set_time_limit(120s)
  open_tab("/").run_random_steps(60)
}

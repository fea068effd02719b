import test_tabs { css, open_tab }
import ./house { pass_years }

with test_tabs

// Left alone, the child finds the toolbox, the seeds, the radio, and then the shell and the paints.
test "the notebook adds up the interests, and records each discovery's age" {
  tab = open_tab("/")
  pass_years(tab, 4)
  expect tab.texts(css(".points")) == ["3", "1", "0", "0", "0", "1"]
  expect tab.attribute(css(".interests .interest-music rect"), "width") == "30%"
  expect tab.texts(css(".discoveries .age")).join("") == "·2·····431·4··"
  expect tab.attribute(css(".discoveries li:nth-child(2)"), "data-tip")
    == "Seed packets: found at 2"
}

test "a worry is listed from when it's raised until it's settled" {
  tab = open_tab("/")
  pass_years(tab, 3)
  expect tab.count(css(".worries")) == 0
  pass_years(tab, 1)
  expect tab.texts(css(".worries strong")) == ["The sea getting in"]
  expect tab.has_text(css(".worries"), "how far away the sea really is")
  pass_years(tab, 2)
  expect tab.texts(css(".worries strong")) == ["The wolf on the stairs"]
}

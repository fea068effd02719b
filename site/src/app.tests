import test_tabs { css, open_tab }

test "each thing is drawn in its room" with test_tabs {
  tab = open_tab("/")
  expect tab.count(css("[data-thing]")) == 14
  expect tab.count(css("#room-bedroom [data-thing=fiddle]")) == 1
}

import test_tabs { css, open_tab }

with test_tabs

test "the mattress has twelve chambers" {
  tab = open_tab("/")
  expect tab.count(css("#scene .face")) == 12
}

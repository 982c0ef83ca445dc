import test_tabs { css, open_tab }

test "each arrangement has three pieces" with test_tabs {
  tab = open_tab("/")
  expect tab.count(css(".picture-printed .piece")) == 3
  expect tab.count(css(".picture-swapped .piece")) == 3
}

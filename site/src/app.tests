import test_tabs { css, open_tab }

test "the house opens with all twelve rooms let" with test_tabs {
  tab = open_tab("/")
  expect tab.count(css(".bedroom")) == 12 and tab.count(css(".to-let")) == 0
}

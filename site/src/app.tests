import test_tabs { css, open_tab }

test "two dozen creatures are drawn" with test_tabs {
  tab = open_tab("/")
  expect tab.count(css(".portrait")) == 24
}

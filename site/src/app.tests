import test_tabs { css, open_tab }

test "everyone in the cast is drawn" with test_tabs {
  expect open_tab("/").count(css(".portrait .head")) == 24
}

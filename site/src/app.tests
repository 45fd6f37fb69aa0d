import test_tabs { css, open_tab }

test "the customer is drawn" with test_tabs {
  expect open_tab("/").count(css("[data-thing=hat]")) == 1
}

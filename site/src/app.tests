import test_tabs { css, open_tab }

test "the host and her guests are at the table" with test_tabs {
  expect open_tab("/").count(css(".diner")) == 7
}

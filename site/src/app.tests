import test_tabs { css, open_tab }

test "every guest is drawn" with test_tabs { expect open_tab("/").count(css(".figure")) == 11 }

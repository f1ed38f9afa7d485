import test_tabs { css, open_tab }

test "the first visit draws the example's profile" with test_tabs {
  tab = open_tab("/")
  expect tab.texts(css(".y-label")) == ["0.001", "0.01", "0.1", "1", "10"]
  expect tab.texts(css(".x-label")) == ["10", "20", "50", "100", "200", "500", "1000", "2000"]
}

import test_tabs { css, open_tab }

test "the first case is drawn with its beds, its tree and its witnesses' counts" with test_tabs {
  tab = open_tab("/")
  expect tab.count(css(".bed")) == 15 and tab.count(css(".tree")) == 1
  expect tab.texts(css(".board .count")) == ["1", "0", "0", "1", "5", "2"]
}

import test_tabs { css, open_tab }

with test_tabs

test "the first screen draws the sample's pipes, boxes and angles" {
  tab = open_tab("/")
  expect tab.count(css(".tube")) == 8
  expect tab.texts(css(".access-box")) == ["A", "B", "C"]
  expect tab.texts(css(".angle")) == ["90°", "90°", "30°", "30°", "90°", "45°", "45°"]
}

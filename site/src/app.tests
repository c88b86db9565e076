import test_tabs { css, open_tab }

with test_tabs

test "the side view shows the whole example, or one run of it" {
  tab = open_tab("/")
  expect tab.texts(css("#side .post.corner text")) == ["A", "B", "C", "D", "E", "A"]
  tab.click("C–D")
  expect tab.texts(css("#side .post text")) == ["C", "C1", "D"]
  expect tab.texts(css("#side .panel text")) == ["1.83 m", "1.47 m"]
}

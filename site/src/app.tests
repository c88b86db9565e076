import test_tabs { css, open_tab }

with test_tabs

test "the side view shows the whole example, or one run of it" {
  tab = open_tab("/")
  expect tab.texts(css("#side .post.corner text")) == ["A", "B", "C", "D", "E", "A"]
  tab.click("C–D")
  expect tab.texts(css("#side .post text")) == ["C", "C1", "D"]
  expect tab.texts(css("#side .panel text")) == ["1.83 m", "1.47 m"]
}

test "the plan view shows each run's length and each height" {
  tab = open_tab("/")
  expect tab.texts(css("#yard .run text")) == ["9.5 m", "3.905 m", "3.5 m", "12.5 m", "6 m"]
  expect tab.texts(css("#yard .corner .height-tag"))
    == ["1.15 m", "0.55 m", "0.32 m", "0.1 m", "0.78 m"]
}

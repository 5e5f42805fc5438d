import test_tabs { css, open_tab, wait }

with test_tabs

test "the dish is painted" {
  tab = open_tab("/")
  wait(100ms)
  middle = tab.bounding_box(css("#slime")).width / 2.0
  expect tab.color_at(css("#slime"), 1.0, 1.0).a == 0
  expect tab.color_at(css("#film"), middle, middle).a > 0
}

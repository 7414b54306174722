import test_tabs { css, open_tab }

with test_tabs

test "the sun is in the middle of the chart" {
  tab = open_tab("/")
  box = tab.bounding_box(css("#chart"))
  sun = tab.color_at(css("#chart"), box.width / 2.0, box.height / 2.0)
  expect (sun.r, sun.g, sun.b) == (255, 241, 201)
}

import test_tabs { css, open_tab, role }

with test_tabs

test "the first screen has the board, the thread and the picture" {
  tab = open_tab("/")
  expect tab.texts(css(".field .peg")) == ["A"]
  expect tab.attribute(css(".field .peg"), "transform") == "translate(0 -500)"
  expect tab.attribute(css(".field .core"), "points") == "0,7000 -7000,-3000"
  expect tab.attribute(css(".puck"), "transform") == "translate(-7000 -3000)"
  expect tab.is_visible(role(:img, "A thread round A clockwise"))
}

import test_tabs { css, open_tab, wait }

with test_tabs

test "the stage is a piece of pale, warm stone" {
  tab = open_tab("/")
  wait(1s)
  stone = tab.color_at(css("#stone"), 50.0, 50.0)
  expect stone.a == 255 and stone.r > stone.g > stone.b > 100
}

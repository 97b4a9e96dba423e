import test_tabs { css, wait }
import ./driving { open_page, stain, stain_samples }

with test_tabs

test "the page opens on a fern in pale, warm stone" {
  tab = open_page()
  stone = tab.color_at(css("#stone"), 50.0, 50.0)
  expect stone.a == 255 and stone.r > stone.g > stone.b > 100
  expect tab.color_at(stain, 50.0, 50.0).a == 0
  expect stain_samples(tab).any(opacity => opacity > 180)
}

test "choosing a starter, even twice, is one step to undo and redo" {
  set_time_limit(120s)
  tab = open_page()
  frond = stain_samples(tab)
  tab.double_click("Moss")
  wait(1s)
  expect stain_samples(tab) != frond
  tab.click("Undo")
  wait(1s)
  expect stain_samples(tab) == frond and tab.is_disabled("Undo")
  tab.click("Redo")
  wait(1s)
  expect stain_samples(tab) != frond and tab.is_disabled("Redo")
}

test "iron stains the stone red, and azurite blue" {
  tab = open_page()
  middle = tab.bounding_box(stain).width / 2.0
  tab.click("Iron")
  expect tab.color_at(stain, middle, middle).r > tab.color_at(stain, middle, middle).b
  tab.click("Azurite")
  expect tab.color_at(stain, middle, middle).r < tab.color_at(stain, middle, middle).b
}

import test_tabs { css, wait }
import ./driving { cross_with, offered, open_page, press, stain, stain_samples }

with test_tabs

test "the page opens on a fern in pale, warm stone" {
  set_time_limit(120s)
  tab = open_page()
  stone = tab.color_at(css("#stone"), 50.0, 50.0)
  expect stone.a == 255 and stone.r > stone.g > stone.b > 100
  expect tab.color_at(stain, 50.0, 50.0).a == 0
  expect stain_samples(tab).any(opacity => opacity > 180)
}

test "README.md's example goes from a first visit to a saved slab" {
  set_time_limit(120s)
  tab = open_page()
  expect offered(tab).size == 9
  press(tab, ["Lock frame 1"])
  cross_with(tab, "Crozier")
  expect offered(tab).size == 5
  tab.click(css(".offer span", text: "72%"))
  expect tab.is_visible("Your fern is 72% solid.")
  press(tab, ["Iron", "Split the slab"])
  tab.type("Label", "My first fern")
  tab.click("Save picture")
  wait(1s)
  expect tab.downloads().map(file => file.name) == ["My first fern.png"]
}

test "choosing a starter, even twice, is one step to undo and redo" {
  set_time_limit(120s)
  tab = open_page()
  frond = stain_samples(tab)
  tab.double_click("Moss")
  wait(1s)
  expect stain_samples(tab) != frond
  tab.click("Undo")
  wait(1s)
  expect stain_samples(tab) == frond and tab.is_disabled("Undo")
  tab.click("Redo")
  wait(1s)
  expect stain_samples(tab) != frond and tab.is_disabled("Redo")
}

test "iron stains the stone red, and azurite blue" {
  set_time_limit(120s)
  tab = open_page()
  middle = tab.bounding_box(stain).width / 2.0
  tab.click("Iron")
  expect tab.color_at(stain, middle, middle).r > tab.color_at(stain, middle, middle).b
  tab.click("Azurite")
  expect tab.color_at(stain, middle, middle).r < tab.color_at(stain, middle, middle).b
}

test "the keys do what the help says" {
  set_time_limit(120s)
  tab = open_page()
  tab.click("How it works")
  expect tab.is_visible("Lock or unlock the selected frame")
  tab.press("escape")
  for (key, is_locked) in [("l", true), ("ctrl+z", false), ("ctrl+shift+z", true)] {
    tab.press(key)
    expect tab.attribute("Lock frame 2", "aria-pressed") == "{is_locked}"
  }

  wait(100ms)
  offered = tab.texts(css(".offer"))
  for key in ["f", "w", "b"] { tab.press(key) }
  wait(100ms)
  expect tab.count(css(".favorite")) == 1 and tab.is_visible("Stop")
  expect tab.texts(css(".offer")) != offered
}

test "the page fits a phone, a tablet and a small laptop" {
  set_time_limit(120s)
  tab = open_page()
  for width in [340, 660, 1070] {
    tab.resize(width, 700)
    expect not tab.overflows_horizontally(css("html"))
  }
}

test "random use doesn't break the page" {
  set_time_limit(5m)
  open_page().run_random_steps(40)
}

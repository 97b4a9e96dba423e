import test_tabs { css, wait }
import ../driving { open_page }

with test_tabs

test "the slab shows the chosen mineral, at the same spots on both halves" {
  set_time_limit(120s)
  tab = open_page()
  tab.click("Azurite")
  tab.click("Split the slab")
  wait(1s)
  plate = tab.bounding_box(css("#plate"))
  pixel = plate.width / 2400.0
  var blue_spots = 0
  for column in 400..1000 by 50 {
    left = tab.color_at(css("#plate"), (F64(column) + 0.5) * pixel, plate.height / 2.0)
    expect left == tab.color_at(css("#plate"), (2399.5 - F64(column)) * pixel, plate.height / 2.0)
    if left.b > left.r { blue_spots += 1 }
  }

  expect 0 < blue_spots < 12
}

test "saving gives a full-size picture, which has the label on it and in its name" {
  set_time_limit(120s)
  tab = open_page()
  tab.click("Split the slab")
  wait(1s)
  latin_name = tab.value("Label")
  for label in [" Ada ", " "] {
    tab.type("Label", label)
    tab.click("Save picture")
    wait(1s)
  }

  [named, blank] = tab.downloads() else panic("it should have saved two pictures")
  expect named.name == "Ada.png" and blank.name == "{latin_name}.png"
  expect named.body[1..4] == "PNG".bytes
    and named.body.be32(16) == 2400
    and named.body.be32(20) == 1800
  expect named.body.size != blank.body.size
  tab.press("escape")
  expect not tab.is_visible(css("#plate"))
}

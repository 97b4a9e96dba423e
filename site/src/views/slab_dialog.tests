import test_tabs { css, wait }
import ../driving { open_page }
import ../picture/bitmap { Side }
import ../picture/slab { split_slab }
import ../rules/starters { Starter }
import ./png_reading { read_png }

with test_tabs

test "the slab shows the chosen mineral, at the same spots on both halves" {
  set_time_limit(120s)
  tab = open_page()
  tab.click("Azurite")
  tab.click("Split the slab")
  wait(1s)
  plate = tab.bounding_box(css("#plate"))
  pixel = plate.width / 2400.0
  var blue_spots = 0
  for column in 400..1000 by 50 {
    left = tab.color_at(css("#plate"), (F64(column) + 0.5) * pixel, plate.height / 2.0)
    expect left == tab.color_at(css("#plate"), (2399.5 - F64(column)) * pixel, plate.height / 2.0)
    if left.b > left.r { blue_spots += 1 }
  }

  expect 0 < blue_spots < 12
}

test "saving gives a full-size picture, which has the label on it and in its name" {
  set_time_limit(120s)
  tab = open_page()
  tab.click("Split the slab")
  wait(1s)
  latin_name = tab.value("Label")
  for label in [" Ada ", " "] {
    tab.type("Label", label)
    tab.click("Save picture")
    wait(1s)
  }

  [named, blank] = tab.downloads() else panic("it should have saved two pictures")
  expect named.name == "Ada.png" and blank.name == "{latin_name}.png"
  expect named.body[1..4] == "PNG".bytes
    and named.body.be32(16) == 2400
    and named.body.be32(20) == 1800
  expect named.body.size != blank.body.size
  tab.press("escape")
  expect not tab.is_visible(css("#plate"))
}

test "the saved file has every pixel of the chosen slab, mirrored about its middle, on dark cloth" {
  set_time_limit(5m)
  tab = open_page()
  for button in ["Crozier", "Iron", "Split the slab"] { tab.click(button) }
  wait(1s)
  tab.click("Save picture")
  wait(1s)
  saved = read_png(tab.downloads()[0].body)
  slab = split_slab(Specimen { fern: Starter.crozier.fern(), mineral: :iron }, 1060)
  expect (saved.width, saved.height) == (2400, 1800)
  expect saved.pixels.all(pixel => pixel >> 24 == 255)

  // The browser blends the slab's soft rim with the cloth, so that's left out.
  var stone = 0
  for y in 0..slab.height {
    row = saved.pixels[(120 + y) * 2400..][..2400]
    for x in 0..slab.width {
      pixel = slab.pixels[y * slab.width + x]
      if pixel >> 24 == 255 {
        expect (x, y, row[140 + x], row[2259 - x]) == (x, y, pixel, pixel)
        stone += 1
      } else if pixel >> 24 == 0 {
        expect (row[140 + x] & 255) < 60
      }
    }
  }

  expect stone > saved.pixels.size / 2
}

test "the page's shortcuts don't change a specimen while its slab is open" {
  set_time_limit(120s)
  tab = open_page()
  tab.click("Iron")
  tab.click("Split the slab")
  wait(1s)
  tab.press_in("Save picture", "ctrl+z")
  tab.press("escape")
  expect tab.attribute("Iron", "aria-pressed") == "true"
}

type Refusing {}

Refusing is Saver {
  fn save_plate(self, _file_name: Str) -> Saver.save_plate { :refused }
}

Refusing is Splitter {
  fn split(self, _specimen: Specimen, _half_width: Side) -> Splitter.split { :no_worker }
}

test "with no worker, the dialog closes and the page says why" with Splitter = Refusing {} {
  set_time_limit(120s)
  tab = open_page()
  tab.click("Split the slab")
  wait(1s)
  expect tab.is_visible("The slab couldn't be split. Check your connection.")
  expect not tab.is_visible(css("#plate"))
}

test "a picture that can't be made is explained, and can be tried again" with Saver = Refusing {} {
  set_time_limit(120s)
  tab = open_page()
  tab.click("Split the slab")
  wait(1s)
  tab.click("Save picture")
  wait(1s)
  expect tab.is_visible("This browser couldn't make the picture.")
  expect tab.is_enabled("Save picture")
}

test "closing the dialog before the slab is split isn't taken for a failure" {
  set_time_limit(120s)
  tab = open_page()
  tab.click("Split the slab")
  expect tab.is_visible("Splitting the stone…")
  tab.click("Close")
  wait(1s)
  expect not tab.is_visible("The slab couldn't be split. Check your connection.")
}

import test_tabs { BrowserTab, css }
import ../driving { corners, open_page, stain }

with test_tabs

// Sierpinski's triangle, with its right angle at the bottom left.
const triangle = "/?fern=iron_5000.0.0.5000.-2500.0_5000.0.0.5000.2500.0_5000.0.0.5000.-2500.5000"

// The darkest of a few pixels around a spot, which is given in thousandths of the stage.
fn opacity_near(tab: BrowserTab, x: F64, y: F64) -> Int {
  scale = tab.bounding_box(stain).width / 1000.0
  var most = 0
  for nudge in [-1.0, 0.0, 1.0] {
    most = max(most, tab.color_at(stain, x * scale + nudge, y * scale - nudge).a)
  }

  most
}

test "a known fern is drawn where its frames are, and measures what it should" {
  set_time_limit(120s)
  tab = open_page(triangle)

  // The whole picture takes up 85% of the stage.
  expect corners(tab, 3) == [(75.0, 500.0), (500.0, 500.0), (500.0, 75.0), (75.0, 75.0)]

  // Taking the three frames in turn leads to (4/7, 2/7), (2/7, 1/7) and (1/7, 4/7).
  for (x, y) in [(560.7, 682.1), (317.9, 803.6), (196.4, 439.3)] {
    expect opacity_near(tab, x, y) > 150
  }

  for (x, y) in [(700.0, 300.0), (380.0, 620.0)] { expect opacity_near(tab, x, y) == 0 }
  expect tab.texts(css("#own-coverage")) == ["Your fern is 0% solid."]
}

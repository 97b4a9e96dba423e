// Pressing and dragging with a mouse or a finger, for the page tests.
import test_tabs { BrowserTab, css }

pub const overlay = css("#frames")
pub const range_slider = css("[aria-label='Coverage to offer']")

pub type Pointer = mouse | finger

// A place on a target, in the target's own units. `pixel` is how many of those make a pixel.
pub data Spot { target: Text, x: F64, y: F64, pixel: F64 = 1.0 }

// The whole pixel that's nearest to the middle of a piece of the overlay.
pub fn middle_of(tab: BrowserTab, piece: Str) -> Spot {
  (box, stage) = (tab.bounding_box(css(piece)), tab.bounding_box(overlay))
  pixel = 1000.0 / stage.width
  x = ((box.x + box.width / 2.0).round() - stage.x) * pixel
  y = ((box.y + box.height / 2.0).round() - stage.y) * pixel
  Spot { target: overlay, x, y, pixel }
}

// The spot that's this share of the way along a slider.
pub fn along(tab: BrowserTab, slider: Str, share: F64) -> Spot {
  box = tab.bounding_box(slider)
  Spot { target: slider, x: box.width * share, y: box.height / 2.0 }
}

// The distances are in pixels.
pub fn Spot.moved(self, across: F64, down: F64) -> Spot {
  Spot { ..self, x: @x + across * @pixel, y: @y + down * @pixel }
}

pub fn Pointer.press_at(self, tab: BrowserTab, spot: Spot) {
  if self == :finger { return tab.finger_down(spot.target, spot.x, spot.y) }
  @move_to(tab, spot)
  tab.pointer_down()
}

pub fn Pointer.move_to(self, tab: BrowserTab, spot: Spot) {
  match self {
    :mouse => tab.point_at(spot.target, spot.x, spot.y)
    :finger => tab.finger_move(spot.target, spot.x, spot.y)
  }
}

pub fn Pointer.let_go(self, tab: BrowserTab) {
  match self {
    :mouse => tab.pointer_up()
    :finger => tab.finger_up()
  }
}

// Presses the middle of a piece of the overlay, goes to each of these spots, and lets go. They're
// in pixels from where it went down.
pub fn Pointer.slide(self, tab: BrowserTab, piece: Str, path: [(F64, F64)]) {
  start = middle_of(tab, piece)
  @press_at(tab, start)
  for (across, down) in path { @move_to(tab, start.moved(across, down)) }
  @let_go(tab)
}

// Presses on a piece of the overlay and moves to (x, y), without letting go.
pub fn pull(tab: BrowserTab, piece: Str, x: F64, y: F64) {
  tab.hover(css(piece))
  tab.pointer_down()
  tab.point_at(overlay, x, y)
}

pub fn scroll_to_middle(tab: BrowserTab, target: Str) {
  tab.scroll_by(css("html"), 0.0, tab.bounding_box(target).y - 400.0)
}

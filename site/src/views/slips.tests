import random
import test_tabs { BrowserTab, css, wait }
import ../driving { formulas, offered, open_page, overlay, specimen_in }

with test_tabs

// Presses the middle of a piece of the overlay, goes to each of these spots, and lets go. They're
// in pixels from where it went down.
fn slide(tab: BrowserTab, piece: Str, path: [(F64, F64)], is_finger: Bool = false) {
  (box, stage) = (tab.bounding_box(css(piece)), tab.bounding_box(overlay))
  pixel = 1000.0 / stage.width
  x = ((box.x + box.width / 2.0).round() - stage.x) * pixel
  y = ((box.y + box.height / 2.0).round() - stage.y) * pixel
  if is_finger {
    tab.finger_down(overlay, x, y)
    for (across, down) in path {
      tab.finger_move(overlay, x + across * pixel, y + down * pixel)
    }

    tab.finger_up()
  } else {
    tab.point_at(overlay, x, y)
    tab.pointer_down()
    for (across, down) in path { tab.point_at(overlay, x + across * pixel, y + down * pixel) }
    tab.pointer_up()
  }
}

fn root_in(tab: BrowserTab) -> List<Text> {
  formulas(tab).map(formula => "{formula.cut_last(' ').1 else formula}")
}

test "a click or a tap that slips only selects a frame, and leaves the mutations" {
  set_time_limit(120s)
  (tab, is_finger) = (open_page(), each(false, true))
  tab.click("Lock frame 3")
  wait(300ms)
  tab.click("Frame 1")
  (locked, mutations) = (specimen_in(tab), offered(tab))
  slide(tab, ".frame.ink-3 .tag", [(if is_finger { 6.0 } else { 3.0 }, 0.0)], is_finger: is_finger)
  expect tab.attribute("Frame 3", "aria-pressed") == "true"
  expect root_in(tab) == ["+0.0000", "+0.0900"]
  slide(tab, ".grip-knob", [(3.0, 0.0)], is_finger: is_finger)
  wait(300ms)
  expect specimen_in(tab) == locked and offered(tab) == mutations
  tab.click("Undo")
  expect tab.attribute("Lock frame 3", "aria-pressed") == "false" and tab.is_disabled("Undo")
}

test "a drag is measured from where it went down, so it can come back for a smaller move" {
  set_time_limit(120s)
  tab = open_page()
  tab.click("Lock frame 3")
  slide(tab, ".frame.ink-3 .tag", [(20.0, 0.0)])
  expect root_in(tab) == ["+0.0406", "+0.0900"]
  tab.click("Undo")
  wait(1s)
  expect root_in(tab) == ["+0.0000", "+0.0900"]
  slide(tab, ".handles .tag", [(20.0, 0.0), (1.0, 0.0)])
  expect root_in(tab) == ["+0.0020", "+0.0900"]
}

const pieces: List<Text> = [
  ".frame.ink-1 .tag", ".handles .tag", ".grip-knob", ".grip-top", ".grip-side",
  ".frame.ink-4 .tag",
]

test "a press on any piece changes the fern just if it has been 4 pixels away, or 10 for a finger" {
  set_time_limit(5m)
  (tab, is_finger) = (open_page(), each(false, true))
  (frond, reach) = (specimen_in(tab), if is_finger { 10 } else { 4 })
  var rng = random.new(reach)

  for piece in pieces {
    // The first wanders farther in all than a drag has to go, and the last just reaches that.
    near = List
      .filled_by(5, _ => (rng.between(-reach, reach), rng.between(-reach, reach)))
      .filter(((across, down)) => across * across + down * down < reach * reach)
    way = if rng.chance(0.5) { 1 } else { -1 }
    slant = if is_finger { 8 } else { 3 }
    for path in [
      near + [(reach - 1, 0), (0, 1 - reach)],
      [(way * slant, slant), (1, 1)],
      [if rng.chance(0.5) { (way * reach, 0) } else { (0, way * reach) }],
    ] {
      is_drag = path.any(((across, down)) => across * across + down * down >= reach * reach)
      slide(
        tab,
        piece,
        path.map(((across, down)) => (F64(across), F64(down))),
        is_finger: is_finger,
      )
      expect (piece, path, specimen_in(tab) != frond) == (piece, path, is_drag)
      if is_drag { tab.click("Undo") }
      wait(400ms)
      expect specimen_in(tab) == frond and tab.is_disabled("Undo")
    }
  }
}

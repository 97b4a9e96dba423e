import random
import test_tabs { BrowserTab, wait }
import ../driving { formulas, offered, open_page, specimen_in }
import ../pointing { Pointer }

with test_tabs

fn root_in(tab: BrowserTab) -> List<Text> {
  formulas(tab).map(formula => "{formula.cut_last(' ').1 else formula}")
}

test "a click or a tap that slips only selects a frame, and leaves the mutations" {
  set_time_limit(120s)
  (tab, pointer) = (open_page(), each(Pointer.all))
  tab.click("Lock frame 3")
  wait(300ms)
  tab.click("Frame 1")
  (locked, mutations) = (specimen_in(tab), offered(tab))
  pointer.slide(tab, ".frame.ink-3 .tag", [(if pointer == :finger { 6.0 } else { 3.0 }, 0.0)])
  expect tab.attribute("Frame 3", "aria-pressed") == "true"
  expect root_in(tab) == ["+0.0000", "+0.0900"]
  pointer.slide(tab, ".grip-knob", [(3.0, 0.0)])
  wait(300ms)
  expect specimen_in(tab) == locked and offered(tab) == mutations
  tab.click("Undo")
  expect tab.attribute("Lock frame 3", "aria-pressed") == "false" and tab.is_disabled("Undo")
}

test "a drag is measured from where it went down, so it can come back for a smaller move" {
  set_time_limit(120s)
  tab = open_page()
  tab.click("Lock frame 3")
  Pointer.mouse.slide(tab, ".frame.ink-3 .tag", [(20.0, 0.0)])
  expect root_in(tab) == ["+0.0406", "+0.0900"]
  tab.click("Undo")
  wait(1s)
  expect root_in(tab) == ["+0.0000", "+0.0900"]
  Pointer.mouse.slide(tab, ".handles .tag", [(20.0, 0.0), (1.0, 0.0)])
  expect root_in(tab) == ["+0.0020", "+0.0900"]
}

const pieces: List<Text> = [
  ".frame.ink-1 .tag", ".handles .tag", ".grip-knob", ".grip-top", ".grip-side",
  ".frame.ink-4 .tag",
]

test "a press on any piece changes the fern just if it has been 4 pixels away, or 10 for a finger" {
  set_time_limit(5m)
  (tab, pointer) = (open_page(), each(Pointer.all))
  (frond, reach) = (specimen_in(tab), if pointer == :finger { 10 } else { 4 })
  var rng = random.new(reach)

  for piece in pieces {
    // The first wanders farther in all than a drag has to go, and the last just reaches that.
    near = List
      .filled_by(5, _ => (rng.between(-reach, reach), rng.between(-reach, reach)))
      .filter(((across, down)) => across * across + down * down < reach * reach)
    way = if rng.chance(0.5) { 1 } else { -1 }
    slant = if pointer == :finger { 8 } else { 3 }
    for path in [
      near + [(reach - 1, 0), (0, 1 - reach)],
      [(way * slant, slant), (1, 1)],
      [if rng.chance(0.5) { (way * reach, 0) } else { (0, way * reach) }],
    ] {
      is_drag = path.any(((across, down)) => across * across + down * down >= reach * reach)
      pointer.slide(tab, piece, path.map(((across, down)) => (F64(across), F64(down))))
      expect (piece, path, specimen_in(tab) != frond) == (piece, path, is_drag)
      if is_drag { tab.click("Undo") }
      wait(400ms)
      expect specimen_in(tab) == frond and tab.is_disabled("Undo")
    }
  }
}

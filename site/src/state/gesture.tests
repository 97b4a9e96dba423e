// When a press on a slider or on the stone counts, and when it's taken back: slips, Escape, Undo,
// scrolls and interrupted touches. What a finished drag does is tested beside its own view.
import random
import test_tabs { BrowserTab, css, role, wait }
import ../driving {
  copied_code, corners, cross_with, formulas, offered, open_on_phone, open_page, press, range_in,
  specimen_in, wait_for_brood,
}
import ../pointing {
  Pointer, Spot, along, middle_of, overlay, pull, range_slider, scroll_to_middle,
}
import ../rules/dial { Dial }

with test_tabs

// The mouse rests on Undo while a finger drags, so its tooltip may come up with the same word.
const undo_button = role(:button, "Undo")

fn root_in(tab: BrowserTab) -> List<Text> {
  formulas(tab).map(formula => "{formula.cut_last(' ').1 else formula}")
}

test "a click or a tap that slips only selects a frame, and leaves the mutations" {
  set_time_limit(120s)
  (tab, pointer) = (open_page(), each(Pointer.all))
  tab.click("Lock frame 3")
  wait(300ms)
  tab.click("Frame 1")
  (locked, mutations) = (specimen_in(tab), offered(tab))
  pointer.slide(tab, ".frame.ink-3 .tag", [(if pointer == :finger { 6.0 } else { 3.0 }, 0.0)])
  expect tab.attribute("Frame 3", "aria-pressed") == "true"
  expect root_in(tab) == ["+0.0000", "+0.0900"]
  pointer.slide(tab, ".grip-knob", [(3.0, 0.0)])
  wait(300ms)
  expect specimen_in(tab) == locked and offered(tab) == mutations
  tab.click(undo_button)
  expect tab.attribute("Lock frame 3", "aria-pressed") == "false" and tab.is_disabled(undo_button)
}

test "a drag is measured from where it went down, so it can come back for a smaller move" {
  set_time_limit(120s)
  tab = open_page()
  tab.click("Lock frame 3")
  Pointer.mouse.slide(tab, ".frame.ink-3 .tag", [(20.0, 0.0)])
  expect root_in(tab) == ["+0.0406", "+0.0900"]
  tab.click(undo_button)
  wait(1s)
  expect root_in(tab) == ["+0.0000", "+0.0900"]
  Pointer.mouse.slide(tab, ".handles .tag", [(20.0, 0.0), (1.0, 0.0)])
  expect root_in(tab) == ["+0.0020", "+0.0900"]
}

test "a drag that comes back to where it went down is no step, and leaves a look back" {
  set_time_limit(120s)
  tab = open_page()
  press(tab, ["Breed again", "Last brood"])
  Pointer.mouse.slide(tab, ".frame.ink-3 .tag", [(20.0, 0.0), (0.0, 0.0)])
  wait_for_brood()
  expect root_in(tab) == ["+0.0000", "+0.0900"] and tab.is_disabled(undo_button)
  expect tab.texts(css("#mutations-title")) == ["Last brood"]
}

const pieces: List<Text> = [
  ".frame.ink-1 .tag", ".handles .tag", ".grip-knob", ".grip-top", ".grip-side",
  ".frame.ink-4 .tag",
]

test "a press on any piece changes the fern just if it has been 4 pixels away, or 10 for a finger" {
  set_time_limit(5m)
  (tab, pointer) = (open_page(), each(Pointer.all))
  (frond, reach) = (specimen_in(tab), if pointer == :finger { 10 } else { 4 })
  var rng = random.new(reach)

  for piece in pieces {
    // The first wanders farther in all than a drag has to go, and the last just reaches that.
    near = List
      .filled_by(5, _ => (rng.between(-reach, reach), rng.between(-reach, reach)))
      .filter(((across, down)) => across * across + down * down < reach * reach)
    way = if rng.chance(0.5) { 1 } else { -1 }
    slant = if pointer == :finger { 8 } else { 3 }
    for path in [
      near + [(reach - 1, 0), (0, 1 - reach)],
      [(way * slant, slant), (1, 1)],
      [if rng.chance(0.5) { (way * reach, 0) } else { (0, way * reach) }],
    ] {
      is_drag = path.any(((across, down)) => across * across + down * down >= reach * reach)
      pointer.slide(tab, piece, path.map(((across, down)) => (F64(across), F64(down))))
      expect (piece, path, specimen_in(tab) != frond) == (piece, path, is_drag)
      if is_drag { tab.click(undo_button) }
      wait(400ms)
      expect specimen_in(tab) == frond and tab.is_disabled(undo_button)
    }
  }
}

test "Escape ends a slider's drag, and the next drag works as usual" {
  set_time_limit(120s)
  tab = open_page()
  before = formulas(tab)
  tab.point_at("Turn", 46.0, 13.0)
  tab.pointer_down()
  tab.point_at("Turn", 80.0, 13.0)
  expect formulas(tab) != before
  tab.press("escape")
  tab.point_at("Turn", 100.0, 13.0)
  expect tab.value("Turn") == "-56" and formulas(tab) == before
  tab.pointer_up()
  wait(1s)
  expect tab.value("Turn") == "-56" and tab.texts(css(".reading"))[0] == "-56°"
  expect formulas(tab) == before and tab.is_disabled(undo_button) and tab.is_focused("Turn")
  expect tab.count(css(".offer[aria-disabled=false]")) == 9

  tab.pointer_down()
  tab.point_at("Turn", 110.0, 13.0)
  tab.pointer_up()
  expect formulas(tab) != before
  tab.click(undo_button)
  expect formulas(tab) == before and tab.is_disabled(undo_button)
}

test "Escape or Undo in the middle of a drag puts the frame back and ends the drag" {
  set_time_limit(120s)
  tab = open_page()
  tab.click("Iron")
  before = corners(tab, 2)
  pull(tab, ".grip-knob", 400.0, 400.0)
  expect corners(tab, 2) != before
  if each(true, false) { tab.press("escape") } else { tab.press_in(undo_button, "enter") }
  tab.point_at(overlay, 420.0, 380.0)
  tab.pointer_up()
  expect corners(tab, 2) == before
}

const handles: List<Text> = [".handles .tag", ".grip-knob", ".grip-top", ".grip-side"]

// Where to press a slider or a handle, and two spots to slide it to.
fn path_on(tab: BrowserTab, control: Str) -> List<Spot> {
  if not handles.has(control) {
    return [0.6, 0.8, 0.9].map(share => along(tab, control, share))
  }

  start = middle_of(tab, control)
  [0.0, 23.0, 34.0].map(across => start.moved(across, 0.0))
}

// The frame's numbers, and where each slider's thumb is.
fn panel(tab: BrowserTab) -> List<Text> {
  formulas(tab) + Dial.all.map(dial => tab.value(dial.label))
}

// Each of these takes a drag back. The sliders try them in turn, and then so do the handles.
const ways_out: List<List<Text>> = [
  ["escape"],
  ["shift", "escape"],
  ["ctrl+z"],
  ["escape", "escape"],
]

test "once a drag of any control is taken back, it changes nothing until it's let go" {
  set_time_limit(5m)
  (tab, pointer) = (open_page(), each(Pointer.all))
  frond = panel(tab)
  for index, control in Dial.all.map(dial => "{dial.label}") + handles {
    path = path_on(tab, control)
    pointer.press_at(tab, path[0])
    pointer.move_to(tab, path[1])
    for key in ways_out[index % ways_out.size] { tab.press(key) }
    expect panel(tab) == frond
    pointer.move_to(tab, path[2])
    expect panel(tab) == frond
    pointer.let_go(tab)
    wait(500ms)
    expect panel(tab) == frond and tab.is_disabled(undo_button)
    expect tab.has_text(css("#sifted"), "Measured")
  }
}

test "an interrupted touch on a slider changes nothing, and the mutations come back" {
  set_time_limit(120s)
  tab = open_page()
  before = formulas(tab)
  tab.finger_down("Turn", 50.0, 13.0)

  // A slanting finger scrolls, which takes the touch back at once.
  is_level = each(true, false)
  tab.finger_move("Turn", 130.0, if is_level { 13.0 } else { -67.0 })
  expect (formulas(tab) != before) == is_level
  tab.cancel_touch()
  wait(1s)
  expect tab.count(css(".offer[aria-disabled=false]")) == 9
  expect formulas(tab) == before and tab.is_disabled(undo_button)
}

test "a second finger is ignored, and an interrupted touch changes nothing" {
  set_time_limit(120s)
  tab = open_page()
  before = corners(tab, 1)
  tab.finger_down(overlay, 500.0, 300.0)
  tab.finger_move(overlay, 560.0, 300.0)
  moved = corners(tab, 1)
  expect moved[0].0.is_near(before[0].0 + 60.0, 2.0)
  tab.finger_down(overlay, 400.0, 700.0, finger: 2)
  tab.finger_move(overlay, 300.0, 600.0, finger: 2)
  tab.finger_up(finger: 2)
  expect corners(tab, 1) == moved
  tab.cancel_touch()
  expect corners(tab, 1) == before and tab.is_disabled(undo_button)
}

test "a touch on any control is kept if it's lifted, dropped if it's interrupted, and never hangs" {
  set_time_limit(5m)
  (tab, is_lifted) = (open_page(), each(true, false))
  (frond, its_code) = (formulas(tab), copied_code(tab))
  for control in Dial.all.map(dial => "{dial.label}") + handles {
    path = path_on(tab, control)
    Pointer.finger.press_at(tab, path[0])
    Pointer.finger.move_to(tab, path[1])
    dragged = formulas(tab)
    expect dragged != frond
    if is_lifted { tab.finger_up() } else { tab.cancel_touch() }
    wait(100ms)
    expect formulas(tab) == if is_lifted { dragged } else { frond }
    expect (copied_code(tab) != its_code) == is_lifted and tab.is_enabled(undo_button) == is_lifted
    expect tab.has_text(css("#sifted"), "Measured")
    if is_lifted { tab.click(undo_button) }
    wait(400ms)
  }
}

fn tap_and_wait(tab: BrowserTab, label: Str) {
  tab.tap(label)
  wait_for_brood()
}

test "a scroll from the coverage slider leaves the range, both broods and the look back" {
  set_time_limit(120s)
  tab = open_on_phone(390, 800)
  first = offered(tab)
  tap_and_wait(tab, "Breed again")
  newer = offered(tab)
  tap_and_wait(tab, "Last brood")

  // These are just right of its middle, its two ends and its two thumbs.
  for share in [0.55, 0.01, 0.99, 0.2, 0.8] {
    scroll_to_middle(tab, range_slider)
    (box, start) = (tab.bounding_box(range_slider), along(tab, range_slider, share))
    Pointer.finger.press_at(tab, start)
    wait(100ms)
    Pointer.finger.move_to(tab, start.moved(0.0, 200.0))
    tab.finger_up()
    wait(300ms)
    expect tab.bounding_box(range_slider).y > box.y + 100.0
    expect range_in(tab) == ["Offer 20% to 80%", "20", "80"]
    expect tab.texts(css("#mutations-title")) == ["Last brood"] and offered(tab) == first
    expect tab.count(css(".offer[aria-disabled=false]")) == 9
  }

  tap_and_wait(tab, "Last brood")
  expect offered(tab) == newer
}

// All that a touch could cost, as the page shows it.
fn work_and_broods(tab: BrowserTab) -> List<Text> {
  formulas(tab)
    + Dial.all.map(dial => tab.value(dial.label))
    + range_in(tab)
    + tab.texts(css("#mutations-title, .offer[aria-disabled=false], #sifted"))
    + ["{tab.is_enabled(undo_button)}"]
}

// How far a finger goes toward the farther edge of the screen, and down. One that sets off sideways
// may scroll all the same, once it has gone far enough for the browser to decide.
const swipes: List<List<(F64, F64)>> = [
  [(0.0, 200.0)],
  [(0.0, -200.0)],
  [(60.0, 160.0)],
  [(90.0, 90.0)],
  [(120.0, 0.0)],
  [(8.0, 0.0), (40.0, 200.0)],
  [(60.0, 0.0), (60.0, 120.0)],
]

test "a touch on any slider that scrolls or is interrupted changes no fern, range or brood" {
  set_time_limit(5m)
  (tab, has_mate) = (open_on_phone(390, 800), each(false, true))
  if has_mate { cross_with(tab, "Crozier") }
  tap_and_wait(tab, "Breed again")
  if not has_mate { tap_and_wait(tab, "Last brood") }
  before = work_and_broods(tab)
  var rng = random.new(if has_mate { 1 } else { 0 })

  for swipe in swipes {
    for control in [range_slider, "{Dial.all[rng.below(Dial.all.size)].label}"] {
      scroll_to_middle(tab, control)
      (box, start) = (tab.bounding_box(control), along(tab, control, 0.05 + 0.9 * rng.float()))
      Pointer.finger.press_at(tab, start)
      way = if box.x + start.x < 195.0 { 1.0 } else { -1.0 }
      for (across, down) in swipe { Pointer.finger.move_to(tab, start.moved(way * across, down)) }

      // It rests for long enough that a new brood could come.
      wait(300ms)
      has_scrolled = tab.bounding_box(control).y != box.y
      if has_scrolled and rng.chance(0.8) { tab.finger_up() } else { tab.cancel_touch() }
      wait(300ms)
      expect (control, swipe, work_and_broods(tab)) == (control, swipe, before)
    }
  }
}

import random
import test_tabs { BrowserTab, css, wait }
import ../driving { cross_with, formulas, offered, open_on_phone, wait_for_brood }
import ../pointing { Pointer, along }
import ../rules/dial { Dial }

with test_tabs

const slider = css("[aria-label='Coverage to offer']")

fn tap_and_wait(tab: BrowserTab, label: Str) {
  tab.tap(label)
  wait_for_brood()
}

fn scroll_to_middle(tab: BrowserTab, target: Str) {
  tab.scroll_by(css("html"), 0.0, tab.bounding_box(target).y - 400.0)
}

// The range as it's written out, and then where its thumbs are.
fn range_in(tab: BrowserTab) -> List<Text> {
  tab.texts(css(".scale strong")) + [tab.value("Least coverage"), tab.value("Most coverage")]
}

test "a scroll from the coverage slider leaves the range, both broods and the look back" {
  set_time_limit(120s)
  tab = open_on_phone(390, 800)
  first = offered(tab)
  tap_and_wait(tab, "Breed again")
  newer = offered(tab)
  tap_and_wait(tab, "Last brood")

  // These are just right of its middle, its two ends and its two thumbs.
  for share in [0.55, 0.01, 0.99, 0.2, 0.8] {
    scroll_to_middle(tab, slider)
    (box, start) = (tab.bounding_box(slider), along(tab, slider, share))
    Pointer.finger.press_at(tab, start)
    wait(100ms)
    Pointer.finger.move_to(tab, start.moved(0.0, 200.0))
    tab.finger_up()
    wait(300ms)
    expect tab.bounding_box(slider).y > box.y + 100.0
    expect range_in(tab) == ["Offer 20% to 80%", "20", "80"]
    expect tab.texts(css("#mutations-title")) == ["Last brood"] and offered(tab) == first
    expect tab.count(css(".offer[aria-disabled=false]")) == 9
  }

  tap_and_wait(tab, "Last brood")
  expect offered(tab) == newer
}

test "a tap or a sideways drag on the coverage slider sets the range" {
  set_time_limit(120s)
  tab = open_on_phone(390, 800)
  scroll_to_middle(tab, slider)
  Pointer.finger.press_at(tab, along(tab, slider, 0.55))
  tab.finger_up()
  wait(300ms)
  expect range_in(tab) == ["Offer 20% to 53%", "20", "53"]
  expect offered(tab).size == 9 and offered(tab).all(percent => 20 <= percent <= 53)

  Pointer.finger.press_at(tab, along(tab, slider, 0.2))
  Pointer.finger.move_to(tab, along(tab, slider, 0.4))
  expect range_in(tab) == ["Offer 41% to 53%", "41", "53"]
  tab.finger_up()
  wait(300ms)
  expect range_in(tab) == ["Offer 41% to 53%", "41", "53"]
  expect offered(tab).size > 0 and offered(tab).all(percent => 41 <= percent <= 53)
}

// All that a touch could cost, as the page shows it.
fn work_and_broods(tab: BrowserTab) -> List<Text> {
  formulas(tab)
    + Dial.all.map(dial => tab.value(dial.label))
    + range_in(tab)
    + tab.texts(css("#mutations-title, .offer[aria-disabled=false], #sifted"))
    + ["{tab.is_enabled("Undo")}"]
}

// How far a finger goes toward the farther edge of the screen, and down. One that sets off sideways
// may scroll all the same, once it has gone far enough for the browser to decide.
const swipes: List<List<(F64, F64)>> = [
  [(0.0, 200.0)],
  [(0.0, -200.0)],
  [(60.0, 160.0)],
  [(90.0, 90.0)],
  [(120.0, 0.0)],
  [(8.0, 0.0), (40.0, 200.0)],
  [(60.0, 0.0), (60.0, 120.0)],
]

test "a touch on any slider that scrolls or is interrupted changes no fern, range or brood" {
  set_time_limit(5m)
  (tab, has_mate) = (open_on_phone(390, 800), each(false, true))
  if has_mate { cross_with(tab, "Crozier") }
  tap_and_wait(tab, "Breed again")
  if not has_mate { tap_and_wait(tab, "Last brood") }
  before = work_and_broods(tab)
  var rng = random.new(if has_mate { 1 } else { 0 })

  for swipe in swipes {
    for control in [slider, "{Dial.all[rng.below(Dial.all.size)].label}"] {
      scroll_to_middle(tab, control)
      (box, start) = (tab.bounding_box(control), along(tab, control, 0.05 + 0.9 * rng.float()))
      Pointer.finger.press_at(tab, start)
      way = if box.x + start.x < 195.0 { 1.0 } else { -1.0 }
      for (across, down) in swipe { Pointer.finger.move_to(tab, start.moved(way * across, down)) }

      // It rests for long enough that a new brood could come.
      wait(300ms)
      has_scrolled = tab.bounding_box(control).y != box.y
      if has_scrolled and rng.chance(0.8) { tab.finger_up() } else { tab.cancel_touch() }
      wait(300ms)
      expect (control, swipe, work_and_broods(tab)) == (control, swipe, before)
    }
  }
}

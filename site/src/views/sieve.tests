import test_tabs { css, wait }
import ../driving { offered, open_on_phone, open_page, press, range_in, wait_for_brood }
import ../pointing { Pointer, along, range_slider, scroll_to_middle }
import ../rules/starters { Starter }

test "the summary counts both ends of the range as in it" {
  brood = Brood {
    parent: Starter.frond.fern(),
    range: Range { low: 15, high: 40 },
    offspring: [],
    tried: [14, 15, 20, 40, 41, 90],
  }

  expect summary(brood) == "Measured 6: 1 too dusty, 3 in range, 2 too solid."
}

test "a tap or a sideways drag on the coverage slider sets the range" with test_tabs {
  set_time_limit(120s)
  tab = open_on_phone(390, 800)
  scroll_to_middle(tab, range_slider)
  Pointer.finger.press_at(tab, along(tab, range_slider, 0.55))
  tab.finger_up()
  wait(300ms)
  expect range_in(tab) == ["Offer 20% to 53%", "20", "53"]
  expect offered(tab).size == 9 and offered(tab).all(percent => 20 <= percent <= 53)

  Pointer.finger.press_at(tab, along(tab, range_slider, 0.2))
  Pointer.finger.move_to(tab, along(tab, range_slider, 0.4))
  expect range_in(tab) == ["Offer 41% to 53%", "41", "53"]
  tab.finger_up()
  wait(300ms)
  expect range_in(tab) == ["Offer 41% to 53%", "41", "53"]
  expect offered(tab).size > 0 and offered(tab).all(percent => 41 <= percent <= 53)
}

test "a mouse sets the range while it's still held, which ends a look back" with test_tabs {
  set_time_limit(120s)
  tab = open_page()
  press(tab, ["Breed again", "Last brood"])
  expect offered(tab).any(percent => percent > 57)
  scroll_to_middle(tab, range_slider)
  Pointer.mouse.press_at(tab, along(tab, range_slider, 0.8))
  Pointer.mouse.move_to(tab, along(tab, range_slider, 0.585))
  wait_for_brood()
  expect range_in(tab) == ["Offer 20% to 57%", "20", "57"]
  expect tab.texts(css("#mutations-title")) == ["Mutations"]
  expect offered(tab).size == 9 and offered(tab).all(percent => 20 <= percent <= 57)
  tab.pointer_up()
  expect tab.is_disabled("Undo")
}

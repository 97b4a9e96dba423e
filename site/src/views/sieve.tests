import test_tabs { wait }
import ../driving { offered, open_on_phone, range_in }
import ../pointing { Pointer, along, range_slider, scroll_to_middle }
import ../rules/starters { Starter }

test "the summary counts both ends of the range as in it" {
  brood = Brood {
    parent: Starter.frond.fern(),
    range: Range { low: 15, high: 40 },
    offspring: [],
    tried: [14, 15, 20, 40, 41, 90],
  }

  expect summary(brood) == "Measured 6: 1 too dusty, 3 in range, 2 too solid."
}

test "a tap or a sideways drag on the coverage slider sets the range" with test_tabs {
  set_time_limit(120s)
  tab = open_on_phone(390, 800)
  scroll_to_middle(tab, range_slider)
  Pointer.finger.press_at(tab, along(tab, range_slider, 0.55))
  tab.finger_up()
  wait(300ms)
  expect range_in(tab) == ["Offer 20% to 53%", "20", "53"]
  expect offered(tab).size == 9 and offered(tab).all(percent => 20 <= percent <= 53)

  Pointer.finger.press_at(tab, along(tab, range_slider, 0.2))
  Pointer.finger.move_to(tab, along(tab, range_slider, 0.4))
  expect range_in(tab) == ["Offer 41% to 53%", "41", "53"]
  tab.finger_up()
  wait(300ms)
  expect range_in(tab) == ["Offer 41% to 53%", "41", "53"]
  expect offered(tab).size > 0 and offered(tab).all(percent => 41 <= percent <= 53)
}

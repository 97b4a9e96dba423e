import test_tabs { BrowserTab, css, wait }
import ../driving { offered, open_page, specimen_in }
import ../rules/starters { Starter }

with test_tabs

// A canvas is given its size along with its picture.
const blank = css(".offer canvas:not([width])")

// Breeding begins after 60 ms, and then it and the pictures each take 10 ms in a test.
fn wait_for_blank_tiles(tab: BrowserTab) {
  wait(75ms)
  expect tab.count(blank) == 9 and offered(tab).size == 9
}

fn last_brood_in(tab: BrowserTab) -> List<Int> {
  wait(300ms)
  tab.click("Last brood")
  offered(tab)
}

test "a second press of B while the tiles are blank leaves the first nine as the last brood" {
  set_time_limit(120s)
  tab = open_page()
  first = offered(tab)
  tab.press("b")
  wait_for_blank_tiles(tab)
  tab.press("b")
  expect last_brood_in(tab) == first
}

test "a second press of Enter on a blank tile picks nothing" {
  set_time_limit(120s)
  tab = open_page()
  first = offered(tab)
  tab.press_in("Mutation 1", "enter")
  picked = specimen_in(tab)
  wait_for_blank_tiles(tab)
  tab.press("enter")
  expect specimen_in(tab) == picked and last_brood_in(tab) == first
  tab.click("Undo")
  expect specimen_in(tab).fern == Starter.frond.fern() and tab.is_disabled("Undo")
}

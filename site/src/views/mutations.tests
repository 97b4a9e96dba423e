import test_tabs { BrowserTab, css, wait }
import ../driving { formulas, open_page }

with test_tabs

fn offered(tab: BrowserTab) -> List<Int> {
  tab.texts(css(".offer span"))
    .map(text => text.replace("%", "").to_int() else panic("that isn't a percent"))
}

test "the mutations are in the chosen range, and one that's picked covers what it said" {
  tab = open_page()
  tab.type("Least coverage", "20")
  tab.type("Most coverage", "25")
  wait(1s)
  percents = offered(tab)
  expect percents.size == 9 and percents.all(percent => 20 <= percent <= 25)
  expect tab.is_visible("Offer 20% to 25%")
  tab.click("Mutation 5")
  expect tab.texts(css("#own-coverage")) == ["Your fern covers {percents[4]}% of its square."]
}

test "a locked frame keeps its numbers down the generations, and an unlocked one doesn't" {
  tab = open_page()
  unlocked = formulas(tab)
  tab.click("Frame 3")
  tab.click("Lock frame 3")
  tab.click("Wild")
  locked = formulas(tab)
  for _ in 0..2 {
    wait(100ms)
    tab.click("Mutation 1")
  }

  expect formulas(tab) == locked
  tab.click("Frame 2")
  expect formulas(tab) != unlocked
}

test "a mutation that was bred before a lock or a new range can't be picked" {
  tab = open_page()
  before = formulas(tab)
  if each(true, false) { tab.click("Lock frame 2") } else { tab.type("Most coverage", "16") }
  expect offered(tab).is_empty()
  tab.press_in("Mutation 1", "enter")
  expect formulas(tab) == before
}

test "breeding again brings other mutations, and leaves the fern alone" {
  tab = open_page()
  first = offered(tab)
  tab.click("Breed again")
  wait(1s)
  expect offered(tab).size == 9 and offered(tab) != first and tab.is_disabled("Undo")
}

test "a range that's out of reach offers nothing, and the page accounts for every try" {
  tab = open_page()
  expect tab.count(css(".bar.accepted")) > 0
  tab.type("Most coverage", "100")
  tab.type("Least coverage", "95")
  wait(1s)
  expect tab.count(css(".offer")) == 0 and tab.count(css(".bar.accepted")) == 0
  expect tab.is_visible("No mutation fell in your range. Widen it, or try wilder ones.")
  expect tab.texts(css("#sifted")) == ["Measured 300: 300 too dusty, 0 in range, 0 too solid."]
}

test "the chart has a bar for each mutation on offer" {
  tab = open_page()
  for percent in offered(tab) {
    expect tab.count(css(".bar.accepted[x='{percent - 1}.5']")) == 1
  }
}

test "with every frame locked, the page says what to do" {
  tab = open_page()
  for number in 1..=4 { tab.click("Lock frame {number}") }
  wait(1s)
  expect tab.is_visible("Every frame is locked. Unlock one to see mutations.")
}

import test_tabs { css, wait }
import ../driving { chip_samples, cross_with, formulas, offered, open_page, tile }
import ../rules/judged { ragged_blot, upright_bar }

with test_tabs

test "the mutations are in the chosen range, and one that's picked covers what it said" {
  set_time_limit(120s)
  tab = open_page()
  tab.type("Least coverage", "60")
  tab.type("Most coverage", "65")
  wait(1s)
  percents = offered(tab)
  expect percents.size == 9 and percents.all(percent => 60 <= percent <= 65)
  expect tab.is_visible("Offer 60% to 65%")
  expect tab.attribute("Mutation 5", "aria-description") == "It's {percents[4]}% solid."
  expect tab.count(css(".marks b")) == 0
  tab.click("Mutation 5")
  expect tab.texts(css("#own-coverage")) == ["Your fern is {percents[4]}% solid."]
}

test "a locked frame keeps its numbers down the generations, and an unlocked one doesn't" {
  set_time_limit(120s)
  tab = open_page()
  unlocked = formulas(tab)
  tab.click("Frame 3")
  tab.click("Lock frame 3")
  tab.click("Wild")
  locked = formulas(tab)
  for _ in 0..2 {
    wait(100ms)
    tab.click("Mutation 1")
  }

  expect formulas(tab) == locked
  tab.click("Frame 2")
  expect formulas(tab) != unlocked
}

test "a mutation that was bred before a lock or a new range can't be picked" {
  set_time_limit(120s)
  tab = open_page()
  before = formulas(tab)
  if each(true, false) { tab.click("Lock frame 2") } else { tab.type("Most coverage", "21") }
  expect offered(tab).is_empty()
  tab.press_in("Mutation 1", "enter")
  expect formulas(tab) == before
}

test "the brood in sight is dimmed and can't be picked while another is bred for the same fern" {
  set_time_limit(120s)
  tab = open_page()
  tab.click(each("Breed again", "Wild"))
  expect tab.attribute("Mutation 1", "aria-disabled") == "true"
  tab.press_in("Mutation 1", "enter")
  expect tab.is_disabled("Undo")
  wait(1s)
  expect tab.attribute("Mutation 1", "aria-disabled") == "false"
}

test "breeding again brings other mutations, and leaves the fern alone" {
  set_time_limit(120s)
  tab = open_page()
  first = offered(tab)
  tab.click("Breed again")
  wait(1s)
  expect offered(tab).size == 9 and offered(tab) != first and tab.is_disabled("Undo")
}

test "a range that's out of reach offers nothing, and the page accounts for every try" {
  set_time_limit(120s)
  tab = open_page()
  expect tab.count(css(".bar.accepted")) > 0
  tab.type("Most coverage", "100")
  tab.type("Least coverage", "100")
  wait(1s)
  expect tab.count(css(".offer")) == 0 and tab.count(css(".bar.accepted")) == 0
  expect tab.is_visible("No mutation fell in your range. Widen it, or try wilder ones.")
  expect tab.texts(css("#sifted")) == ["Measured 300: 300 too dusty, 0 in range, 0 too solid."]
}

test "the chart has a bar for each mutation on offer" {
  set_time_limit(120s)
  tab = open_page()
  for percent in offered(tab) {
    expect tab.count(css(".bar.accepted[x='{percent - 1}.5']")) == 1
  }
}

test "with every frame locked, the page says what to do" {
  set_time_limit(120s)
  tab = open_page()
  for number in 1..=4 { tab.click("Lock frame {number}") }
  wait(1s)
  expect tab.is_visible("Every frame is locked. Unlock one to see mutations.")
}

test "mutations above the range are counted as too solid" {
  set_time_limit(120s)
  tab = open_page()
  tab.type("Least coverage", "0")
  tab.type("Most coverage", "1")
  wait(1s)
  expect tab.texts(css("#sifted")) == ["Measured 300: 0 too dusty, 0 in range, 300 too solid."]
}

test "a solid bar reads above the range that the page opens with" {
  set_time_limit(120s)
  tab = open_page("/?fern={upright_bar}")
  expect tab.texts(css("#own-coverage")) == ["Your fern is 90% solid."]
  expect tab.is_visible("Offer 20% to 80%")
}

test "a blot's mutations aren't offered until the range is widened for blobs" {
  set_time_limit(120s)
  tab = open_page("/?fern={ragged_blot}")
  tab.click("Gentle")
  wait(1s)
  expect offered(tab).is_empty()
  expect tab.texts(css("#sifted")) == ["Measured 300: 0 too dusty, 0 in range, 300 too solid."]

  tab.click("Bold")
  tab.type("Least coverage", "0")
  tab.type("Most coverage", "100")
  wait(1s)
  expect offered(tab).size == 9
  expect tab.texts(css("#sifted")) == ["Measured 48: 0 too dusty, 48 in range, 0 too solid."]
}

test "a mutation's picture is of the fern that picking it gives" {
  set_time_limit(120s)
  tab = open_page()
  promised = chip_samples(tab, tile(4))
  expect promised.any(red => red < 100) and promised.any(red => red > 200)
  tab.click("Mutation 4")
  tab.click("Favorite")
  wait(1s)
  expect chip_samples(tab, ".favorite") == promised
  expect chip_samples(tab, tile(4)) != promised
}

test "a hybrid's picture is of the fern that picking it gives, in my mineral, and the mate's is its own" {
  set_time_limit(120s)
  tab = open_page()
  cross_with(tab, "Moss")
  tab.click("Azurite")
  tab.click("Breed again")
  wait(1s)
  expect chip_samples(tab, "#mate") == chip_samples(tab, ".starters .tile:nth-child(5)")
  promised = chip_samples(tab, tile(1))
  expect promised.any(red => red < 100) and promised.any(red => red > 200)
  tab.click("Hybrid 1")
  tab.click("Favorite")
  wait(1s)
  expect chip_samples(tab, ".favorite") == promised
}

test "wild mutations fall outside the range more than gentle ones" {
  set_time_limit(120s)
  tab = open_page()
  tab.click("Gentle")
  wait(1s)
  gentle = tab.count(css(".bar:not(.accepted)"))
  tab.click("Wild")
  wait(1s)
  expect tab.count(css(".bar:not(.accepted)")) > gentle
}

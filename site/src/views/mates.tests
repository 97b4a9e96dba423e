import test_tabs { BrowserTab, css, role, wait }
import ../picture/specimen { Specimen }
import ../rules/judged { fern_of }
import ../rules/starters { Starter }
import ../driving {
  choose_mate, cross_with, formulas, mate_name, offered, open_on_phone, open_page, press,
  save_favorites, sifted, specimen_in, tile, wait_for_brood,
}

with test_tabs

const crozier_hybrids: List<Int> = [25, 37, 37, 50, 51, 51, 51, 67, 68, 72, 79, 80]
const none_possible = "No hybrid is possible. Try another mate, or fewer locks."
const last_favorite = css("h3:last-of-type + .chips .candidate:last-child")

// The percents of the nine in sight, and of those that Breed again shows next.
fn two_showings(tab: BrowserTab) -> List<Int> {
  first = offered(tab)
  tab.click("Breed again")
  (first + offered(tab)).sorted()
}

fn offers_mutations(tab: BrowserTab) -> Bool {
  mate_name(tab) is none
    and tab.attribute("Mutation 9", "aria-disabled") == "false"
    and ["Gentle", "Bold", "Wild"].all(label => tab.is_enabled(label))
}

fn cross_with_last_favorite(tab: BrowserTab) {
  tab.click("Cross with…")
  tab.click(last_favorite)
  wait_for_brood()
}

test "crossing Frond with Crozier offers twelve hybrids, nine at a time, and changes nothing else" {
  set_time_limit(120s)
  tab = open_page()
  frond = formulas(tab)
  cross_with(tab, "Crozier")
  expect formulas(tab) == frond and tab.is_disabled("Undo") and mate_name(tab) == "Crozier"
  expect ["Gentle", "Bold", "Wild"].all(label => tab.is_disabled(label))
  expect sifted(tab) == "Measured 14: 2 too dusty, 12 in range, 0 too solid."
  expect tab.count(css(".bar.accepted")) == 9 and tab.count(css(".bar:not(.accepted)")) == 1

  first = offered(tab)
  expect first.size == 9 and two_showings(tab) == crozier_hybrids
  tab.click("Breed again")
  expect offered(tab) == first

  tab.click("Stop crossing")
  wait_for_brood()
  expect offers_mutations(tab) and formulas(tab) == frond and tab.is_disabled("Undo")
}

test "Breed again goes round thirty hybrids, twice at a double click, and keeps none of them" {
  set_time_limit(120s)
  tab = open_page()
  cross_with(tab, "Dendrite")
  tab.type("Least coverage", "0")
  tab.type("Most coverage", "100")
  wait_for_brood()
  expect sifted(tab) == "Measured 30: 0 too dusty, 30 in range, 0 too solid."

  var sets = List<List<Int>>()
  for _ in 0..4 {
    sets.push(offered(tab))
    press(tab, ["Breed again"])
  }

  expect sets.map(set => set.size) == [9, 9, 9, 3] and offered(tab) == sets[0]
  tab.double_click("Breed again")
  expect offered(tab) == sets[2]
  press(tab, ["Stop crossing"])
  expect tab.is_disabled("Last brood") and tab.is_disabled("Undo")
}

test "a lock leaves fewer hybrids, and a reload keeps the lock but forgets the mate" {
  set_time_limit(120s)
  tab = open_page()
  cross_with(tab, "Crozier")
  tab.click("Lock frame 1")
  wait_for_brood()
  expect sifted(tab).starts_with("Measured 7:") and offered(tab).sorted() == [37, 37, 50, 51, 72]
  tab.click("Breed again")
  wait_for_brood()
  expect offered(tab).sorted() == [37, 37, 50, 51, 72]
  tab.reload()
  wait(1s)
  expect offers_mutations(tab) and tab.attribute("Lock frame 1", "aria-pressed") == "true"
  expect tab.texts(css("#own-coverage")) == ["Your fern is 73% solid."]
}

test "a fern that's crossed with itself has no hybrids, and the page says so" {
  set_time_limit(120s)
  tab = open_page()
  cross_with(tab, "Frond")
  expect tab.is_visible(none_possible) and tab.count(css(".offer")) == 0
  expect sifted(tab) == "Measured 0: 0 too dusty, 0 in range, 0 too solid."
}

test "a favorite pairs whatever its order, and stays the mate when it's no longer a favorite" {
  set_time_limit(120s)
  tab = open_page(
    "/?fern=iron_100.0.0.2200.0.0_-402.1902.1236.618.0.800_691.-2923.1553.1302.0.1600_8636.2153.-2153.8636.0.2000"
  )
  for label in ["Favorite", "Frond", "Manganese"] { tab.click(label) }
  name = tab.name_of(css(".favorite"))
  cross_with_last_favorite(tab)
  expect mate_name(tab) == name and two_showings(tab) == crozier_hybrids

  for target in [css(".favorite"), "Favorite", "Frond"] { tab.click(target) }
  wait_for_brood()
  expect tab.count(css(".favorite")) == 0
  expect mate_name(tab) == name and two_showings(tab) == crozier_hybrids
}

test "frames that both ferns have make no more hybrids" {
  set_time_limit(120s)
  tab = open_page()
  for label in ["Crozier", "Add", "Add", "Add", "Add", "Favorite"] { tab.click(label) }
  for label in ["Frond", "Add", "Add", "Add", "Add"] { tab.click(label) }
  cross_with_last_favorite(tab)
  expect sifted(tab) == "Measured 14: 0 too dusty, 0 in range, 14 too solid."
  tab.type("Most coverage", "100")
  wait_for_brood()
  expect Set.of(tab.texts(css(".marks b"))) == Set.of<Text>(["1", "2", "3", "4"])
}

// Picks the hybrid of this percent, and returns the numbers that its tile had.
fn pick(tab: BrowserTab, percent: Int) -> List<Text> {
  if not offered(tab).has(percent) { press(tab, ["Breed again"]) }
  index = offered(tab).find(percent) else panic("no hybrid has that percent")
  marks = tab.texts(css("{tile(index + 1)} .marks b"))
  tab.click("Hybrid {index + 1}")
  wait_for_brood()
  marks
}

test "a pick ends the crossing, Undo brings back the fern and the mate, and Redo ends it again" {
  set_time_limit(120s)
  tab = open_page()
  frond = Specimen { fern: Starter.frond.fern(), mineral: :iron }
  var hybrid = copy frond
  hybrid.fern.parts[0] = fern_of("iron_8636.2153.-2153.8636.0.2000_0.0.0.0.0.0").parts[0]

  tab.click("Iron")
  cross_with(tab, "Crozier")
  expect pick(tab, 79) == ["1"]
  expect specimen_in(tab) == hybrid and offers_mutations(tab)
  press(tab, ["Undo"])
  expect specimen_in(tab) == frond and mate_name(tab) == "Crozier"
  expect two_showings(tab) == crozier_hybrids
  press(tab, ["Redo"])
  expect specimen_in(tab) == hybrid and offers_mutations(tab)
}

test "the mate's spare frame can join a fern whose frames are all locked" {
  set_time_limit(120s)
  tab = open_page()
  cross_with(tab, "Dendrite")
  expect sifted(tab) == "Measured 30: 3 too dusty, 17 in range, 10 too solid."
  for number in 1..=4 { tab.click("Lock frame {number}") }
  wait_for_brood()
  expect sifted(tab) == "Measured 1: 0 too dusty, 0 in range, 1 too solid."
  expect tab.is_visible("No hybrid is in your range. Widen it, or try another mate.")
  expect tab.is_visible("Offer 20% to 80%") and tab.count(css(".offer")) == 0

  locked = specimen_in(tab).fern.parts
  tab.type("Most coverage", "100")
  wait_for_brood()
  expect offered(tab) == [92]
  expect tab.attribute("Hybrid 1", "aria-description")
    == "It's 92% solid. Only the mate has frame 5."
  expect pick(tab, 92) == ["5"]
  spare = fern_of("iron_2182.-3657.2340.3410.0.2400_0.0.0.0.0.0").parts[0]
  expect specimen_in(tab).fern.parts == locked + [spare]
}

test "my spare frame can be left out, and the others close up, until it's locked too" {
  set_time_limit(120s)
  tab = open_page()
  press(tab, [
    "Dendrite", "Lock frame 1", "Lock frame 3", "Lock frame 4", "Lock frame 5", "Frame 5",
  ])
  locked = specimen_in(tab).fern.parts.filter(part => part.is_locked)
  cross_with(tab, "Crozier")
  expect offered(tab) == [26]
  expect pick(tab, 26).is_empty()
  expect specimen_in(tab).fern.parts == locked and locked.size == 4
  press(tab, ["Undo", "Lock frame 2"])
  expect tab.is_visible(none_possible)
}

type Change = fern | lock | range | mate

test "after a change, the mate stays, and the old hybrids are dimmed and can't be picked" {
  set_time_limit(120s)
  tab = open_page()
  cross_with(tab, "Crozier")
  for change in Change.all {
    match change {
      :fern => tab.click("Flip")
      :lock => tab.click("Lock frame 4")
      :range => tab.type("Least coverage", "0")
      :mate => choose_mate(tab, "Plume")
    }

    saved = tab.stored(:session, "tab_specimen")
    expect tab.attribute("Hybrid 1", "aria-disabled") == "true" and sifted(tab) == "Measuring…"
    tab.press_in("Hybrid 1", "enter")
    wait_for_brood()
    expect tab.stored(:session, "tab_specimen") == saved
    expect tab.attribute("Hybrid 1", "aria-disabled") == "false"
    expect mate_name(tab) == if change == :mate { "Plume" } else { "Crozier" }
  }
}

test "a mate can be chosen and given up from the keyboard, which keeps its place" {
  set_time_limit(120s)
  tab = open_page()
  tab.press_in("Cross with…", "enter")
  expect tab.is_visible(role(:dialog))
  tab.press("escape")
  expect offers_mutations(tab) and tab.is_focused("Cross with…")

  for key in ["enter", "tab", "tab", "tab", "enter"] { tab.press(key) }
  expect mate_name(tab) == "Crozier" and tab.is_focused("Cross with…")
  for key in ["tab", "enter"] { tab.press(key) }
  expect mate_name(tab) is none and tab.is_focused("Cross with…")

  cross_with(tab, "Crozier")
  tab.press_in("Hybrid 2", "enter")
  wait_for_brood()
  expect offers_mutations(tab) and tab.is_focused("Mutation 2")
}

test "a mate can be chosen by touch on a phone, and everything fits" {
  set_time_limit(120s)
  tab = open_on_phone(340, 700)
  save_favorites(tab, 20)
  tab.tap("Cross with…")
  box = tab.bounding_box(role(:dialog))
  expect box.x >= 0.0 and box.x + box.width <= 340.0 and box.y + box.height <= 700.0
  expect not tab.overflows_horizontally(role(:dialog))
  tab.tap(last_favorite)
  wait_for_brood()
  expect offered(tab).size == 9 and not tab.overflows_horizontally(css("html"))
  tab.tap("Stop crossing")
  expect mate_name(tab) is none
}

import random
import test_tabs { BrowserTab, css, wait }
import ../driving { choose_mate, is_blank, mate_name, offered, open_page, specimen_in, tile }
import ../rules/mutation { Wildness }
import ../rules/starters { Starter }

with test_tabs

const blank = css(".offer canvas:not([width])")

// Breeding begins after 60 ms, and then it and the pictures each take 10 ms in a test.
fn wait_for_blank_tiles(tab: BrowserTab) {
  wait(75ms)
  expect tab.count(blank) == 9 and offered(tab).size == 9
}

fn last_brood_in(tab: BrowserTab) -> List<Int> {
  wait(300ms)
  tab.click("Last brood")
  offered(tab)
}

test "a second press of B while the tiles are blank leaves the first nine as the last brood" {
  set_time_limit(120s)
  tab = open_page()
  first = offered(tab)
  tab.press("b")
  wait_for_blank_tiles(tab)
  tab.press("b")
  expect last_brood_in(tab) == first
}

test "a second press of Enter on a blank tile picks nothing" {
  set_time_limit(120s)
  tab = open_page()
  first = offered(tab)
  tab.press_in("Mutation 1", "enter")
  picked = specimen_in(tab)
  wait_for_blank_tiles(tab)
  tab.press("enter")
  expect specimen_in(tab) == picked and last_brood_in(tab) == first
  tab.click("Undo")
  expect specimen_in(tab).fern == Starter.frond.fern() and tab.is_disabled("Undo")
}

type Press = breed | pick | look | mineral | wildness | mate

// The percents of the mutations or hybrids in sight, even if they're dimmed.
fn in_sight(tab: BrowserTab) -> List<Text?> {
  List.filled_by(tab.count(css(".offer")), i => tab.attribute(css(tile(i + 1)), "aria-description"))
}

test "however hasty the presses, each pick has its picture, and the last brood had all of its own" {
  set_time_limit(5m)
  tab = open_page()
  var rng = random.new(each(0..2)), kept = in_sight(tab), drawn = Set.of([kept])
  tab.press("b")

  for _ in 0..40 {
    // Presses come before the tiles, while they're blank, and after the pictures.
    for _ in 0..[0, 1, 7, 7, 8][rng.below(5)] {
      if tab.count(blank) == 0 { drawn.add(in_sight(tab)) }
      wait(10ms)
    }

    if tab.count(blank) == 0 { drawn.add(in_sight(tab)) }
    (seen, parent, has_mate) = (in_sight(tab), specimen_in(tab), mate_name(tab) is not none)
    can_be_kept = drawn.has(seen) and not has_mate and tab.count(css("[aria-label^=Mutation]")) > 0
    match [Press.breed, :breed, :pick, :pick, :pick, :look, :mineral, :wildness, :mate][rng.below(
      9
    )] {
      :breed => {
        tab.press("b")
        if can_be_kept { kept = seen }
      }
      :pick => if not seen.is_empty() {
        number = 1 + rng.below(seen.size)
        was_blank = is_blank(tab, number)
        tab.press_in(css(tile(number)), "enter")
        expect not was_blank or specimen_in(tab) == parent
        if can_be_kept and specimen_in(tab) != parent { kept = seen }
      }
      :look => if not has_mate { tab.click("Last brood") }
      :mineral => tab.click(if parent.mineral == :iron { "Azurite" } else { "Iron" })
      :wildness => if not has_mate { tab.click(Wildness.all[rng.below(Wildness.all.size)].label) }
      :mate => if has_mate { tab.click("Stop crossing") } else { choose_mate(tab, "Dendrite") }
    }

    if tab.attribute("Last brood", "aria-pressed") == "true" { expect in_sight(tab) == kept }
  }

  if mate_name(tab) is not none { tab.click("Stop crossing") }
  if tab.attribute("Last brood", "aria-pressed") == "false" { tab.click("Last brood") }
  expect in_sight(tab) == kept
}

// Keeping the last brood, looking back at it and picking from it.
import random
import test_tabs { BrowserTab, css, wait }
import ../driving {
  chip_samples, choose_mate, cross_with, is_blank, mate_name, offered, open_page, press, sifted,
  specimen_in, tile,
}
import ../picture/specimen { Specimen }
import ../rules/mutation { Wildness }
import ../rules/starters { Starter }

with test_tabs

// What the page says of the brood in sight. The bars are those in range, and then the others.
data Sight { percents: List<Int>, sentence: Text, band: Text?, bars: (Int, Int) }

fn sight(tab: BrowserTab) -> Sight {
  Sight {
    percents: offered(tab),
    sentence: sifted(tab),
    band: tab.attribute(css(".band"), "width"),
    bars: (tab.count(css(".bar.accepted")), tab.count(css(".bar:not(.accepted)"))),
  }
}

fn pictures(tab: BrowserTab) -> List<List<Int>> {
  List.filled_by(9, i => chip_samples(tab, tile(i + 1)))
}

fn is_looking_back(tab: BrowserTab) -> Bool {
  is_pressed = tab.attribute("Last brood", "aria-pressed") == "true"
  expect tab.texts(css("#mutations-title")) == [if is_pressed { "Last brood" } else { "Mutations" }]
  is_pressed
}

test "after a pick, the last brood is as it was, and the stone and Undo are left alone" {
  set_time_limit(120s)
  tab = open_page()
  (first, first_pictures) = (sight(tab), pictures(tab))
  expect tab.is_disabled("Last brood") and first.percents.size == 9
  press(tab, ["Mutation 2"])
  picked = specimen_in(tab)
  expect sight(tab) != first and pictures(tab) != first_pictures
  press(tab, ["Last brood"])
  expect is_looking_back(tab) and sight(tab) == first and pictures(tab) == first_pictures
  expect specimen_in(tab) == picked
  press(tab, ["Undo"])
  expect specimen_in(tab).fern == Starter.frond.fern() and tab.is_disabled("Undo")
}

test "after Breed again, the two broods can be compared, and there's nothing to undo" {
  set_time_limit(120s)
  tab = open_page()
  first = sight(tab)
  press(tab, ["Breed again"])
  (second, second_pictures) = (sight(tab), pictures(tab))
  expect second != first
  for (expected, is_last) in [(first, true), (second, false)] {
    press(tab, ["Last brood"])
    expect sight(tab) == expected and is_looking_back(tab) == is_last
    expect specimen_in(tab).fern == Starter.frond.fern() and tab.is_disabled("Undo")
  }

  expect pictures(tab) == second_pictures
}

test "a second pick replaces the last brood, and Breed again keeps the one that's in sight" {
  set_time_limit(120s)
  tab = open_page()
  first = sight(tab)
  press(tab, ["Mutation 2"])
  second = sight(tab)
  press(tab, ["Mutation 7"])
  (third, picked) = (sight(tab), specimen_in(tab))
  press(tab, ["Last brood"])
  expect sight(tab) == second and second != first
  press(tab, ["Breed again"])
  expect not is_looking_back(tab) and specimen_in(tab) == picked
  expect offered(tab).size == 9 and not [first, second, third].has(sight(tab))
  press(tab, ["Last brood"])
  expect sight(tab) == second
}

test "hybrids are never kept, and a reload forgets the last brood" {
  set_time_limit(120s)
  tab = open_page()
  first = sight(tab)
  press(tab, ["Breed again"])
  cross_with(tab, "Crozier")
  expect tab.is_disabled("Last brood")
  press(tab, ["Breed again", "Stop crossing", "Last brood"])
  expect sight(tab) == first and tab.count(css("[aria-label^=Hybrid]")) == 0

  cross_with(tab, "Crozier")
  expect tab.attribute("Last brood", "aria-pressed") == "false"
  press(tab, ["Hybrid 1"])
  expect not is_looking_back(tab)
  press(tab, ["Last brood"])
  expect sight(tab) == first
  tab.reload()
  wait(1s)
  expect tab.is_disabled("Last brood") and not is_looking_back(tab)
}

test "a hasty Breed again keeps nothing as a crossing begins or ends" {
  set_time_limit(120s)
  tab = open_page()
  choose_mate(tab, "Crozier")
  press(tab, ["Breed again"])
  tab.click("Stop crossing")
  expect tab.is_visible("Hybrid 1")
  press(tab, ["Breed again"])
  expect tab.is_disabled("Last brood")
}

test "with none in sight the last brood stays, and its chart is by the range that it had" {
  set_time_limit(120s)
  tab = open_page()
  first = sight(tab)
  tab.press("b")
  tab.type("Most coverage", "100")
  tab.type("Least coverage", "100")
  wait(1s)
  expect tab.count(css(".barren")) == 1
  press(tab, ["Breed again", "Last brood"])
  expect sight(tab) == first and tab.count(css(".barren")) == 0
  expect tab.is_visible("Offer 100% to 100%")
  press(tab, ["Last brood"])
  expect tab.count(css(".barren")) == 1 and tab.count(css(".offer")) == 0
}

test "dimmed mutations are still in sight, so Breed again keeps them" {
  set_time_limit(120s)
  tab = open_page()
  first = sight(tab)
  tab.click("Wild")
  press(tab, ["Breed again", "Last brood"])
  expect sight(tab) == first
}

test "a brood that's bred behind the last one doesn't end the look, and isn't kept unseen" {
  set_time_limit(120s)
  tab = open_page()
  first = sight(tab)
  tab.click("Breed again")
  press(tab, ["Last brood"])
  expect is_looking_back(tab) and sight(tab) == first
  tab.double_click("Breed again")
  wait(300ms)
  press(tab, ["Last brood"])
  expect sight(tab) == first
}

test "whatever breeds afresh ends the look back, and nothing else does" {
  set_time_limit(120s)
  tab = open_page()
  first = sight(tab)
  press(tab, ["Breed again", "Last brood"])
  press(tab, ["Iron", "Undo", "Bold", "Frond", "Frame 3", "Favorite"])
  expect is_looking_back(tab) and sight(tab) == first

  for label in ["Wild", "Flip", "Undo", "Redo", "Lock frame 1", "Add", "Moss", "Most coverage"] {
    if label == "Most coverage" { tab.type(label, "90") } else { tab.click(label) }
    expect not is_looking_back(tab) and offered(tab).is_empty()
    wait(300ms)
    expect sight(tab) != first
    press(tab, ["Last brood"])
    expect is_looking_back(tab) and sight(tab) == first
  }
}

test "the two broods can be compared from a keyboard, on a phone" {
  set_time_limit(120s)
  tab = open_page()
  tab.resize(390, 800)
  first = sight(tab)
  for _ in 0..60 {
    if not tab.is_focused("Breed again") { tab.press("tab") }
  }

  tab.press("enter")
  wait(300ms)
  second = sight(tab)
  tab.press("tab")
  place = tab.bounding_box("Last brood")
  expect place.y == tab.bounding_box("Breed again").y and second != first
  for (key, expected, is_last) in [("enter", first, true), ("space", second, false)] {
    tab.press(key)
    expect sight(tab) == expected and is_looking_back(tab) == is_last
    expect tab.is_focused("Last brood") and tab.bounding_box("Last brood") == place
    expect not tab.overflows_horizontally(css("html")) and tab.is_disabled("Undo")
  }
}

// The specimen that this tile gives when it's picked in the usual way, which is then undone.
fn tried_out(tab: BrowserTab, label: Str) -> Specimen {
  press(tab, [label])
  picked = specimen_in(tab)
  press(tab, ["Undo"])
  picked
}

fn can_be_picked(tab: BrowserTab) -> List<Bool> {
  List.filled_by(9, i => tab.attribute("Mutation {i + 1}", "aria-disabled") == "false")
}

fn lead(tab: BrowserTab) -> Text { tab.texts(css(".lead")).join("") }

test "a pick from the last brood is its tile's fern in my mineral, and I can go back for a third" {
  set_time_limit(120s)
  tab = open_page()
  (first, in_manganese) = (sight(tab), pictures(tab))
  press(tab, ["Mutation 2", "Iron"])
  (second, second_sight) = (specimen_in(tab), sight(tab))
  press(tab, ["Last brood"])
  in_iron = pictures(tab)
  expect sight(tab) == first
    and in_iron != in_manganese
    and lead(tab) == "Pick one to breed from it."

  press(tab, ["Mutation 5", "Favorite"])
  expect specimen_in(tab).mineral == :iron and chip_samples(tab, ".favorite") == in_iron[4]
  expect tab.texts(css("#own-coverage")) == ["Your fern is {first.percents[4]}% solid."]
  expect not is_looking_back(tab) and can_be_picked(tab).all(it => it)
  expect not [first, second_sight].has(sight(tab))

  press(tab, ["Last brood"])
  expect sight(tab) == first and pictures(tab) == in_iron
  press(tab, ["Undo"])
  expect specimen_in(tab) == second and second.mineral == :iron and not is_looking_back(tab)
}

test "the last brood outlasts the wildness and a starter, and gives a fern with its own frames" {
  set_time_limit(120s)
  tab = open_page()
  (first, fifth_picture) = (sight(tab), pictures(tab)[4])
  press(tab, ["Mutation 2"])
  second = specimen_in(tab)
  press(tab, ["Last brood", "Wild"])
  expect not is_looking_back(tab) and specimen_in(tab) == second
  expect sight(tab) != first and can_be_picked(tab).all(it => it)
  press(tab, ["Dendrite", "Last brood"])
  expect sight(tab) == first and specimen_in(tab).fern.parts.size == 5
  press(tab, ["Mutation 5", "Favorite"])
  expect chip_samples(tab, ".favorite") == fifth_picture and specimen_in(tab).fern.parts.size == 4
}

test "the last brood can be picked from a keyboard while the next is still being bred" {
  set_time_limit(120s)
  tab = open_page()
  fifth = tried_out(tab, "Mutation 5")
  tab.click("Moss")
  tab.press_in("Last brood", "enter")

  // The pictures take 10 ms, and the next brood 70.
  wait(20ms)
  tab.press_in("Mutation 5", "enter")
  wait(300ms)
  expect specimen_in(tab) == fifth and not is_looking_back(tab) and tab.is_focused("Mutation 5")
}

test "picking the fern that's on the stone already is no step of Undo, and ends the look back" {
  set_time_limit(120s)
  tab = open_page()
  press(tab, ["Mutation 2", "Last brood", "Mutation 2"])
  expect not is_looking_back(tab) and can_be_picked(tab).all(it => it)
  press(tab, ["Undo"])
  expect specimen_in(tab).fern == Starter.frond.fern() and tab.is_disabled("Undo")
}

test "only those of the last brood that are in my present range can be picked" {
  set_time_limit(120s)
  tab = open_page()
  first = sight(tab)
  (low, high) = (first.percents.sorted()[2], first.percents.sorted()[4])
  press(tab, ["Breed again"])
  tab.type("Least coverage", "{low}")
  tab.type("Most coverage", "{high}")
  press(tab, ["Last brood"])
  expect sight(tab) == first
  expect can_be_picked(tab) == first.percents.map(percent => low <= percent <= high)
  expect lead(tab) == "To pick a dimmed one, widen your range."

  for i, percent in first.percents {
    if not (low <= percent <= high) { tab.press_in("Mutation {i + 1}", "enter") }
  }

  expect tab.is_disabled("Undo") and is_looking_back(tab)
  index = first.percents.find(high) else panic("it was there before")
  press(tab, ["Mutation {index + 1}"])
  expect tab.texts(css("#own-coverage")) == ["Your fern is {high}% solid."]
  expect lead(tab) == "Pick one to breed from it."
}

test "the last brood can't take away a frame that I've locked since, until I unlock it" {
  set_time_limit(120s)
  tab = open_page()
  first = sight(tab)
  press(tab, ["Mutation 2", "Lock frame 3", "Last brood"])
  locked = specimen_in(tab)
  expect sight(tab) == first and can_be_picked(tab).all(it => not it)
  expect lead(tab) == "To pick a dimmed one, unlock your frames."
  tab.press_in("Mutation 5", "enter")
  expect specimen_in(tab) == locked and is_looking_back(tab)
  press(tab, ["Lock frame 3", "Last brood", "Mutation 5"])
  expect tab.texts(css("#own-coverage")) == ["Your fern is {first.percents[4]}% solid."]
}

test "a brood that was bred with a lock can be picked from, and brings the lock with it" {
  set_time_limit(120s)
  tab = open_page()
  press(tab, ["Lock frame 3"])
  fifth = tried_out(tab, "Mutation 5")
  press(tab, ["Last brood", "Mutation 2"])
  if each(true, false) { press(tab, ["Lock frame 3"]) }
  press(tab, ["Last brood", "Mutation 5"])
  expect specimen_in(tab) == fifth and fifth.fern.parts[2].is_locked
}

test "the reason that ferns are dimmed doesn't move their tiles, even on a small phone" {
  set_time_limit(120s)
  tab = open_page()
  tab.resize(340, 700)
  tab.click("Breed again")
  tab.type("Most coverage", "21")
  press(tab, ["Lock frame 1"])
  height = tab.bounding_box(css(".lead")).height
  tab.click("Last brood")
  expect lead(tab) == "Widen your range and unlock frames to pick one."
  expect tab.bounding_box(css(".lead")).height == height
}

const blank = css(".offer canvas:not([width])")

// Breeding begins after 60 ms, and then it and the pictures each take 10 ms in a test.
fn wait_for_blank_tiles(tab: BrowserTab) {
  wait(75ms)
  expect tab.count(blank) == 9 and offered(tab).size == 9
}

fn last_brood_in(tab: BrowserTab) -> List<Int> {
  wait(300ms)
  tab.click("Last brood")
  offered(tab)
}

test "a second press of B while the tiles are blank leaves the first nine as the last brood" {
  set_time_limit(120s)
  tab = open_page()
  first = offered(tab)
  tab.press("b")
  wait_for_blank_tiles(tab)
  tab.press("b")
  expect last_brood_in(tab) == first
}

test "a second press of Enter on a blank tile picks nothing" {
  set_time_limit(120s)
  tab = open_page()
  first = offered(tab)
  tab.press_in("Mutation 1", "enter")
  picked = specimen_in(tab)
  wait_for_blank_tiles(tab)
  tab.press("enter")
  expect specimen_in(tab) == picked and last_brood_in(tab) == first
  tab.click("Undo")
  expect specimen_in(tab).fern == Starter.frond.fern() and tab.is_disabled("Undo")
}

type Press = breed | pick | look | mineral | wildness | mate

const presses: List<Press> = [
  :breed, :breed, :pick, :pick, :pick, :look, :mineral, :wildness, :mate,
]

// The percents of the mutations or hybrids in sight, even if they're dimmed.
fn in_sight(tab: BrowserTab) -> List<Text?> {
  List.filled_by(tab.count(css(".offer")), i => tab.attribute(css(tile(i + 1)), "aria-description"))
}

test "however hasty the presses, each pick has its picture, and the last brood had all of its own" {
  set_time_limit(5m)
  tab = open_page()
  var rng = random.new(each(0..2)), kept = in_sight(tab), drawn = Set.of([kept])
  tab.press("b")

  for _ in 0..40 {
    // Presses come before the tiles, while they're blank, and after the pictures.
    for _ in 0..[0, 1, 7, 7, 8][rng.below(5)] {
      if tab.count(blank) == 0 { drawn.add(in_sight(tab)) }
      wait(10ms)
    }

    if tab.count(blank) == 0 { drawn.add(in_sight(tab)) }
    (seen, parent, has_mate) = (in_sight(tab), specimen_in(tab), mate_name(tab) is not none)
    can_be_kept = drawn.has(seen) and not has_mate and tab.count(css("[aria-label^=Mutation]")) > 0
    match presses[rng.below(presses.size)] {
      :breed => {
        tab.press("b")
        if can_be_kept { kept = seen }
      }
      :pick => if not seen.is_empty() {
        number = 1 + rng.below(seen.size)
        was_blank = is_blank(tab, number)
        tab.press_in(css(tile(number)), "enter")
        expect not was_blank or specimen_in(tab) == parent
        if can_be_kept and specimen_in(tab) != parent { kept = seen }
      }
      :look => if not has_mate { tab.click("Last brood") }
      :mineral => tab.click(if parent.mineral == :iron { "Azurite" } else { "Iron" })
      :wildness => if not has_mate { tab.click(Wildness.all[rng.below(Wildness.all.size)].label) }
      :mate => if has_mate { tab.click("Stop crossing") } else { choose_mate(tab, "Dendrite") }
    }

    if tab.attribute("Last brood", "aria-pressed") == "true" { expect in_sight(tab) == kept }
  }

  if mate_name(tab) is not none { tab.click("Stop crossing") }
  if tab.attribute("Last brood", "aria-pressed") == "false" { tab.click("Last brood") }
  expect in_sight(tab) == kept
}

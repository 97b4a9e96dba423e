import random
import test_tabs { BrowserTab, css, wait }
import ../driving {
  choose_mate, cross_with, is_blank, mate_name, next_visit_in, offered, open_page, sifted,
  specimen_in, tile,
}
import ../rules/fern { Fern }
import ../rules/starters { Starter }

with test_tabs

type Change = lock | turn | flip | add | remove | low | high | wildness | breed | starter | undo

// These tests have one tab and no link, so the next visit has to keep up with the stone.
fn fern_on_stone(tab: BrowserTab) -> Fern {
  expect next_visit_in(tab) == specimen_in(tab)
  specimen_in(tab).fern
}

// Makes a change as a person would, and notes the range that they've asked for.
fn make(change: Change, tab: BrowserTab, edit asked: Range, edit rng: random.Rng) {
  frames = fern_on_stone(tab).parts.size
  match change {
    :lock => tab.click("Lock frame {1 + rng.below(frames)}")
    :turn => tab.type("Turn", "{rng.between(-90, 90)}")
    :flip => tab.click("Flip")
    :add => if frames < 8 { tab.click("Add") }
    :remove => if frames > 2 { tab.click("Remove") }
    :low => {
      asked.low = rng.between(0, asked.high - 10)
      tab.type("Least coverage", "{asked.low}")
    }
    :high => {
      asked.high = rng.between(asked.low + 10, 100)
      tab.type("Most coverage", "{asked.high}")
    }
    :wildness => tab.click(Wildness.all[rng.below(Wildness.all.size)].label)
    :breed => tab.click("Breed again")
    :starter => tab.click(Starter.all[rng.below(Starter.all.size)].label)
    :undo => if tab.is_enabled("Undo") { tab.click("Undo") }
  }
}

// Tries one of the tiles, checks what comes of it, and returns whether it was taken. A hybrid's
// pick is then undone, so that the crossing goes on.
fn pick(tab: BrowserTab, mate: Starter?, asked: Range, edit rng: random.Rng) -> Bool {
  count = tab.count(css(".offer"))
  if count == 0 { return false }
  (index, labels) = (rng.below(count), tab.texts(css(".offer span")))
  (parent, was_blank) = (fern_on_stone(tab), is_blank(tab, index + 1))
  tab.press_in(if mate is none { "Mutation {index + 1}" } else { css(tile(index + 1)) }, "enter")
  child = fern_on_stone(tab)

  // A dimmed brood has no labels.
  expect (child == parent) == (labels.is_empty() or was_blank)
  if child == parent { return false }

  expect asked.low <= coverage(child) <= asked.high and labels[index] == "{coverage(child)}%"
  expect child.parts.filter(part => part.is_locked) == parent.parts.filter(part => part.is_locked)
  if mate?.fern() is some(other) {
    expect child.frames().all(frame => parent.frames().has(frame) or other.frames().has(frame))
    expect mate_name(tab) is none
    tab.click("Undo")
    expect fern_on_stone(tab) == parent
  } else {
    expect child.parts.map(part => part.is_locked) == parent.parts.map(part => part.is_locked)
  }

  true
}

// A session takes seconds in Chromium, so this tries five and not hundreds.
test "after any changes, a pick is in the range that was asked for and keeps the locked frames" {
  set_time_limit(5m)
  tab = open_page()
  var rng = random.new(each(0..5)), asked = Range { low: 20, high: 80 }, changes = Change.all.list()
  rng.shuffle(edit changes)
  tab.click("Lock frame {1 + rng.below(4)}")
  wait(100ms)
  expect pick(tab, none, asked, edit rng)

  for change in changes {
    make(change, tab, edit asked, edit rng)

    // The page breeds 60 ms after a change, so some picks come before that and some after.
    wait(35ms * rng.below(4))
    _ = pick(tab, none, asked, edit rng)
    wait(35ms * rng.below(4))
  }
}

test "after any changes, a hybrid is of the present parents, in range and keeps the locked frames" {
  set_time_limit(5m)
  tab = open_page()
  var rng = random.new(each(0..2)), asked = Range { low: 20, high: 80 }, other = Starter.crozier
  var changes = Change.all.list()
  rng.shuffle(edit changes)
  tab.click("Lock frame {1 + rng.below(4)}")
  cross_with(tab, other.label)
  expect pick(tab, other, asked, edit rng)

  for change in changes {
    // The wildness can't be changed while crossing, so the mate is changed in its place.
    if change == :wildness {
      other = :dendrite
      choose_mate(tab, other.label)
    } else {
      make(change, tab, edit asked, edit rng)
    }

    wait(35ms * rng.below(4))
    _ = pick(tab, other, asked, edit rng)
    expect mate_name(tab) == other.label
    wait(35ms * rng.below(4))
  }
}

// Tries one of the last brood's ferns, which have these percents, and checks what comes of it.
fn pick_again(tab: BrowserTab, kept: [Int], asked: Range, edit rng: random.Rng) {
  (index, parent) = (rng.below(kept.size), fern_on_stone(tab))
  was_blank = is_blank(tab, index + 1)
  is_dimmed = tab.attribute("Mutation {index + 1}", "aria-disabled") == "true"
  tab.press_in("Mutation {index + 1}", "enter")
  child = fern_on_stone(tab)
  expect is_dimmed == (tab.attribute("Last brood", "aria-pressed") == "true")
  expect if is_dimmed { child == parent } else { coverage(child) == kept[index] }

  is_on_offer = asked.low <= kept[index] <= asked.high and not was_blank
  expect if is_on_offer { not is_dimmed or parent != parent.unlocked() } else { is_dimmed }
  for i, part in parent.parts { expect not part.is_locked or child.parts.get(i) == part }
}

test "after any changes, the last brood is what was in sight, and a pick keeps the range and locks" {
  set_time_limit(5m)
  tab = open_page()
  var rng = random.new(each(0..3)), asked = Range { low: 20, high: 80 }, changes = Change.all.list()
  rng.shuffle(edit changes)
  var kept = offered(tab)
  tab.click("Breed again")

  for change in changes {
    wait(100ms)
    seen = offered(tab)
    make(change, tab, edit asked, edit rng)
    if change == :breed and not seen.is_empty() { kept = seen }

    // Some looks back begin before the next brood has come, and some after.
    wait(35ms * rng.below(4))
    if tab.attribute("Last brood", "aria-pressed") == "false" { tab.click("Last brood") }
    wait(35ms * rng.below(4))
    expect offered(tab) == kept
    if rng.chance(0.7) { pick_again(tab, kept, asked, edit rng) }
  }
}

type NoWorker {}

NoWorker is Breeder {
  fn breed(self) -> Breeder.breed { :no_worker }
}

test "with no worker, the page says so, and Breed again tries again" with Breeder = NoWorker {} {
  set_time_limit(120s)
  tab = open_page()
  expect tab.is_visible("No mutations could be bred. Check your connection.")
  expect tab.texts(css("#sifted")) == ["None could be measured."]
  expect tab.count(css(".offer")) == 0 and Breeder.breed.calls.size == 1
  tab.click("Breed again")
  wait(1s)
  expect Breeder.breed.calls.size == 2 and tab.is_disabled("Last brood")
}

test "with no worker, a cross is explained in the same way" with Breeder = NoWorker {} {
  set_time_limit(120s)
  tab = open_page()
  cross_with(tab, "Crozier")
  expect tab.is_visible("No hybrids could be bred. Check your connection.")
  expect sifted(tab) == "None could be measured."
  expect tab.count(css(".offer")) == 0 and Breeder.breed.calls.size == 2
  tab.click("Breed again")
  wait(1s)
  expect Breeder.breed.calls.size == 3
}

test "a change that interrupts the worker isn't taken for a failure" {
  set_time_limit(120s)
  tab = open_page()
  tab.click("Breed again")

  // The worker starts after 60 ms, and takes 10 ms in a test.
  wait(65ms)
  tab.click("Wild")
  wait(20ms)
  expect tab.count(css(".offer[aria-disabled=true]")) == 9
  expect tab.texts(css("#sifted")) == ["Measuring…"]
  expect not tab.is_visible("No mutations could be bred. Check your connection.")
}

// Which fern a reload or the next visit begins with.
import random
import test_tabs { BrowserTab, css, wait }
import ../driving { formulas, next_visit_in, open_page, specimen_in, work_in }
import ../picture/mineral { Mineral }
import ../rules/judged { open_spiral, twig }

with test_tabs

// The first of these has exactly Crozier's frames.
const link_a = "/?fern=106_manganese_8636.2153.-2153.8636.0.2000_691.-2923.1553.1302.0.1600_-402.1902.1236.618.0.800_100.0.0.2200.0.0"
const link_b = "/?fern=112_manganese_5481.-2603.2440.5847.0.3600_4692.3644.-3409.5016.0.3000_-1578.-3415.-3236.1666.0.1200_300.0.0.4200.0.0"

fn work_after(tab: BrowserTab, labels: [Str]) -> List<Text> {
  for label in labels { tab.click(label) }
  work_in(tab)
}

fn work_at(tab: BrowserTab, link: Str) -> List<Text> {
  tab.visit(link)
  wait(10ms)
  work_in(tab)
}

fn next_visit_after(tabs: [BrowserTab]) -> List<Text> {
  for tab in tabs { tab.close() }
  work_in(open_page())
}

test "going back to a link's fern by Undo or Redo leaves mine for the next visit" {
  set_time_limit(120s)
  tab = open_page()
  mine = work_after(tab, ["Mutation 1"])
  a = work_at(tab, link_a)
  if each(true, false) {
    expect work_at(tab, link_b) != a and work_after(tab, ["Undo"]) == a
  } else {
    expect work_after(tab, ["Undo"]) == mine and work_after(tab, ["Redo"]) == a
  }

  expect next_visit_after([tab]) == mine
}

test "a link's fern is my work once I change it" {
  set_time_limit(120s)
  tab = open_page()
  tab.click("Mutation 1")
  a = work_at(tab, link_a)
  in_iron = work_after(tab, ["Iron"])
  expect in_iron != a and next_visit_after([tab]) == in_iron
}

test "choosing a starter is my work, unless a link has put that very fern on the stone" {
  set_time_limit(120s)
  tab = open_page()
  mine = work_after(tab, ["Mutation 1"])
  crozier = work_at(tab, link_a)
  by_way_of_moss = each(false, true)
  if by_way_of_moss { tab.click("Moss") }
  expect work_after(tab, ["Crozier"]) == crozier
  expect next_visit_after([tab]) == if by_way_of_moss { crozier } else { mine }
}

test "changing a link's fern back by hand leaves it my work, and undoing both changes doesn't" {
  set_time_limit(120s)
  tab = open_page()
  mine = work_after(tab, ["Mutation 1"])
  a = work_at(tab, link_a)
  expect work_after(tab, ["Iron", "Manganese"]) == a
  is_undone = each(false, true)
  if is_undone { expect work_after(tab, ["Undo", "Undo"]) == a }
  expect next_visit_after([tab]) == if is_undone { mine } else { a }
}

test "keeping a link's fern as a favorite doesn't make it my work" {
  set_time_limit(120s)
  tab = open_page()
  mine = work_after(tab, ["Mutation 1"])
  expect work_at(tab, link_a) != mine
  tab.click("Favorite")
  tab.close()
  next = open_page()
  expect work_in(next) == mine and next.count(css(".favorite")) == 1
}

test "a link to the fern that's on the stone is no step, and that fern then counts as the link's" {
  set_time_limit(120s)
  (first, second) = (open_page(), open_page())
  crozier = work_after(first, ["Crozier"])
  theirs = work_after(second, ["Moss"])
  expect work_at(first, link_a) == crozier and first.is_disabled("Undo")
  expect work_after(first, ["Iron", "Undo"]) == crozier
  expect next_visit_after([first, second]) == theirs
}

test "undoing my changes to a link's fern gives the next visit mine again, even after a reload" {
  set_time_limit(120s)
  tab = open_page()
  mine = work_after(tab, ["Mutation 1"])
  a = work_at(tab, link_a)
  tab.reload()
  expect work_after(tab, ["Iron", "Undo"]) == a and next_visit_after([tab]) == mine
}

test "undoing my changes to a link's fern leaves what another tab has changed since" {
  set_time_limit(120s)
  first = open_page()
  first.click("Mutation 1")
  a = work_at(first, link_a)
  first.click("Iron")
  second = open_page()

  // The second way ends at the very fern that the first tab saved.
  theirs = if each(true, false) {
    work_after(second, ["Moss"])
  } else {
    work_after(second, ["Flip", "Undo"])
  }

  expect work_after(first, ["Undo"]) == a and next_visit_after([first, second]) == theirs
}

test "looking at a friend's link doesn't lose the work of an earlier visit" {
  set_time_limit(120s)
  yesterday = open_page()
  yesterday.click("Mutation 1")
  bred = formulas(yesterday)
  yesterday.close()

  today = open_page("/?fern={twig}")
  expect formulas(today) != bred
  today.close()
  expect formulas(open_page()) == bred
}

test "a reload keeps this tab's fern, though another tab has changed its own since" {
  set_time_limit(120s)
  (first, second) = (open_page(), open_page())
  first.click("Mutation 1")
  bred = formulas(first)
  second.click("Moss")
  first.reload()
  expect formulas(first) == bred
}

test "a saved frame that doesn't shrink isn't loaded" {
  set_time_limit(120s)
  tab = open_page()
  frond = formulas(tab)
  lean = each(0, 3000)
  part = `{"frame":{"a":8000,"b":LEAN,"c":LEAN,"d":8000,"e":0,"f":0}}`.replace("LEAN", "{lean}")
  saved = `{"fern":{"parts":[PART,PART]}}`.replace("PART", part)
  tab.store(:session, "tab_specimen", saved)
  tab.reload()
  expect (formulas(tab) == frond) == (lean == 3000)
  tab.store(:local, "specimen", saved)
  expect (formulas(open_page()) == frond) == (lean == 3000)
}

type Step = open | link | reshape | lock | mineral | undo | rewind | reload | close

// What a person saw on the stone, and whether it was a link's fern, unchanged.
data Seen { work: List<Text>, specimen: Specimen, is_link: Bool }

// An open tab. Its number is the step at which its page was loaded, and it's at one place in its
// history.
data Visit { tab: BrowserTab, number: Int, history: List<Seen>, place: Int = 0 }

// A person's own change, in the visit of that number. The next visit begins with the last one.
data OwnChange { number: Int, to: Seen }

fn seen_in(tab: BrowserTab, is_link: Bool = false) -> Seen {
  Seen { work: work_in(tab), specimen: specimen_in(tab), is_link }
}

fn Visit.present(self) -> Seen { @history[@place] }

fn Visit.add(edit self, take seen: Seen) {
  @history.truncate(@place + 1)
  @history.push(seen)
  @place += 1
}

fn Visit.load_again(edit self, number: Int) {
  self = Visit { tab: @tab, number, history: [@present()] }
}

fn expect_saved(visit: Visit, changes: [OwnChange]) {
  expect work_in(visit.tab) == visit.present().work
  expect next_visit_in(visit.tab) == changes.last()?.to.specimen
}

// Presses Undo or Redo. Opening a link was no change, so neither is undoing or redoing that.
fn travel(edit visit: Visit, by: Int, edit changes: List<OwnChange>) {
  is_undoing_a_link = by < 0 and visit.present().is_link
  visit.tab.click(if by < 0 { "Undo" } else { "Redo" })
  visit.place += by
  if visit.present().is_link {
    while changes.last()?.number == visit.number { _ = changes.pop() }
  } else if not is_undoing_a_link {
    changes.push(OwnChange { number: visit.number, to: visit.present() })
  }

  expect_saved(visit, changes)
}

// Each page takes seconds to load in Chromium, so this tries two sessions and not hundreds.
test "whatever the tabs do, each keeps its own work, and a new one gets the last to be changed" {
  set_time_limit(10m)
  var rng = random.new(each(0..2)), steps = Step.all.list() + Step.all.list()
  for _ in 0..3 { steps.extend([:link, :lock, :rewind, :rewind]) }
  rng.shuffle(edit steps)
  var visits = [-2, -1].map(number => {
    tab = open_page()
    Visit { tab, number, history: [seen_in(tab)] }
  })

  var changes: List<OwnChange> = [OwnChange { number: -3, to: visits[0].present() }]
  for number, step in steps {
    index = rng.below(visits.size)
    tab = visits[index].tab
    match step {
      :open =>
        visits.push(Visit { tab: open_page(), number, history: [changes[changes.size - 1].to] })
      :link => {
        tab.visit("/?fern={if rng.chance(0.5) { twig } else { open_spiral }}")
        wait(10ms)
        edit visit = visits[index]
        visit.load_again(number)
        if specimen_in(tab) != visit.present().specimen { visit.add(seen_in(tab)) }
        visit.history[visit.place].is_link = true
      }
      :reshape => {
        tab.type("Up", "{rng.between(-200, 200)}")
        tab.click("Frame 2")
      }
      :lock => tab.click("Lock frame 2")
      :mineral => tab.click(Mineral.all[rng.below(Mineral.all.size)].label)
      :undo => if visits[index].place > 0 { travel(edit visits[index], -1, edit changes) }
      :rewind => {
        edit visit = visits[index]
        while visit.place > 0 { travel(edit visit, -1, edit changes) }
        for _ in 1..visit.history.size { travel(edit visit, 1, edit changes) }
      }
      :reload => {
        tab.reload()
        visits[index].load_again(number)
      }
      :close => if visits.size > 1 { visits.remove(index).tab.close() }
    }

    if step is :reshape | :lock | :mineral and work_in(tab) != visits[index].present().work {
      visits[index].add(seen_in(tab))
      changes.push(OwnChange { number: visits[index].number, to: seen_in(tab) })
    }

    for visit in visits { expect_saved(visit, changes) }
  }

  for visit in visits {
    visit.tab.reload()
    expect_saved(visit, changes)
  }

  expect work_in(open_page()) == changes.last()?.to.work
}

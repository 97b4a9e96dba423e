import random
import test_tabs { BrowserTab, css, wait }
import ../driving { formulas, open_page }
import ../rules/judged { open_spiral, twig }

with test_tabs

test "a reload keeps this tab's fern, though another tab has changed its own since" {
  set_time_limit(120s)
  (first, second) = (open_page(), open_page())
  first.click("Mutation 1")
  bred = formulas(first)
  second.click("Moss")
  first.reload()
  expect formulas(first) == bred
}

type Step = open | link | reshape | lock | mineral | undo | reload | close

// An open tab, and what its person last saw there.
data Visit { tab: BrowserTab, work: List<Text> }

// The second frame's numbers and lock, and the mineral.
fn work_in(tab: BrowserTab) -> List<Text> {
  formulas(tab)
    + [tab.attribute("Lock frame 2", "aria-pressed") else "", tab.name_of(css("#stain"))]
}

// Each page takes seconds to load in Chromium, so this tries two sessions and not hundreds.
test "whatever the tabs do, each keeps its own work, and a new one gets the last to be changed" {
  set_time_limit(5m)
  var rng = random.new(each(0..2)), steps = Step.all.list() + Step.all.list()
  rng.shuffle(edit steps)
  var visits = List.filled_by(2, _ => open_page()).map(tab => Visit { tab, work: work_in(tab) })
  var last_changed = visits[0].work

  for step in steps {
    index = rng.below(visits.size)
    tab = visits[index].tab
    match step {
      :open => visits.push(Visit { tab: open_page(), work: last_changed })
      :link => {
        tab.visit("/?fern={if rng.chance(0.5) { twig } else { open_spiral }}")
        wait(10ms)
        visits[index].work = work_in(tab)
      }
      :reshape => {
        tab.type("Up", "{rng.between(-200, 200)}")
        tab.click("Frame 2")
      }
      :lock => tab.click("Lock frame 2")
      :mineral => tab.click(Mineral.all[rng.below(Mineral.all.size)].label)
      :undo => if tab.is_enabled("Undo") { tab.click("Undo") }
      :reload => tab.reload()
      :close => if visits.size > 1 { visits.remove(index).tab.close() }
    }

    // Only these are a person's own changes.
    if step is :reshape | :lock | :mineral | :undo and work_in(tab) != visits[index].work {
      last_changed = work_in(tab)
      visits[index].work = last_changed
    }

    for visit in visits { expect work_in(visit.tab) == visit.work }
  }

  for visit in visits {
    visit.tab.reload()
    expect work_in(visit.tab) == visit.work
  }

  expect work_in(open_page()) == last_changed
}

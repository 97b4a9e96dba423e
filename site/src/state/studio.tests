import random
import test_tabs { BrowserTab, css, wait }
import ../driving {
  choose_mate, copied_code, cross_with, formulas, mate_name, next_visit_in, open_page, specimen_in,
  work_in,
}
import ../pointing { Pointer, Spot, along, middle_of, pull }
import ../rules/dial { Dial }
import ../rules/judged { open_spiral, twig }

with test_tabs

test "a reload keeps this tab's fern, though another tab has changed its own since" {
  set_time_limit(120s)
  (first, second) = (open_page(), open_page())
  first.click("Mutation 1")
  bred = formulas(first)
  second.click("Moss")
  first.reload()
  expect formulas(first) == bred
}

type Step = open | link | reshape | lock | mineral | undo | rewind | reload | close

// What a person saw on the stone, and whether it was a link's fern, unchanged.
data Seen { work: List<Text>, specimen: Specimen, is_link: Bool }

// An open tab. Its number is the step at which its page was loaded, and it's at one place in its
// history.
data Visit { tab: BrowserTab, number: Int, history: List<Seen>, place: Int = 0 }

// A person's own change, in the visit of that number. The next visit begins with the last one.
data OwnChange { number: Int, to: Seen }

fn seen_in(tab: BrowserTab, is_link: Bool = false) -> Seen {
  Seen { work: work_in(tab), specimen: specimen_in(tab), is_link }
}

fn Visit.present(self) -> Seen { @history[@place] }

fn Visit.add(edit self, take seen: Seen) {
  @history.truncate(@place + 1)
  @history.push(seen)
  @place += 1
}

fn Visit.load_again(edit self, number: Int) {
  self = Visit { tab: @tab, number, history: [@present()] }
}

fn expect_saved(visit: Visit, changes: [OwnChange]) {
  expect work_in(visit.tab) == visit.present().work
  expect next_visit_in(visit.tab) == changes.last()?.to.specimen
}

// Presses Undo or Redo. Opening a link was no change, so neither is undoing or redoing that.
fn travel(edit visit: Visit, by: Int, edit changes: List<OwnChange>) {
  is_undoing_a_link = by < 0 and visit.present().is_link
  visit.tab.click(if by < 0 { "Undo" } else { "Redo" })
  visit.place += by
  if visit.present().is_link {
    while changes.last()?.number == visit.number { _ = changes.pop() }
  } else if not is_undoing_a_link {
    changes.push(OwnChange { number: visit.number, to: visit.present() })
  }

  expect_saved(visit, changes)
}

// Each page takes seconds to load in Chromium, so this tries two sessions and not hundreds.
test "whatever the tabs do, each keeps its own work, and a new one gets the last to be changed" {
  set_time_limit(10m)
  var rng = random.new(each(0..2)), steps = Step.all.list() + Step.all.list()
  for _ in 0..3 { steps.extend([:link, :lock, :rewind, :rewind]) }
  rng.shuffle(edit steps)
  var visits = [-2, -1].map(number => {
    tab = open_page()
    Visit { tab, number, history: [seen_in(tab)] }
  })

  var changes: List<OwnChange> = [OwnChange { number: -3, to: visits[0].present() }]
  for number, step in steps {
    index = rng.below(visits.size)
    tab = visits[index].tab
    match step {
      :open =>
        visits.push(Visit { tab: open_page(), number, history: [changes[changes.size - 1].to] })
      :link => {
        tab.visit("/?fern={if rng.chance(0.5) { twig } else { open_spiral }}")
        wait(10ms)
        edit visit = visits[index]
        visit.load_again(number)
        if specimen_in(tab) != visit.present().specimen { visit.add(seen_in(tab)) }
        visit.history[visit.place].is_link = true
      }
      :reshape => {
        tab.type("Up", "{rng.between(-200, 200)}")
        tab.click("Frame 2")
      }
      :lock => tab.click("Lock frame 2")
      :mineral => tab.click(Mineral.all[rng.below(Mineral.all.size)].label)
      :undo => if visits[index].place > 0 { travel(edit visits[index], -1, edit changes) }
      :rewind => {
        edit visit = visits[index]
        while visit.place > 0 { travel(edit visit, -1, edit changes) }
        for _ in 1..visit.history.size { travel(edit visit, 1, edit changes) }
      }
      :reload => {
        tab.reload()
        visits[index].load_again(number)
      }
      :close => if visits.size > 1 { visits.remove(index).tab.close() }
    }

    if step is :reshape | :lock | :mineral and work_in(tab) != visits[index].present().work {
      visits[index].add(seen_in(tab))
      changes.push(OwnChange { number: visits[index].number, to: seen_in(tab) })
    }

    for visit in visits { expect_saved(visit, changes) }
  }

  for visit in visits {
    visit.tab.reload()
    expect_saved(visit, changes)
  }

  expect work_in(open_page()) == changes.last()?.to.work
}

const handles: List<Text> = [".handles .tag", ".grip-knob", ".grip-top", ".grip-side"]

// Where to press a slider or a handle, and two spots to slide it to.
fn path_on(tab: BrowserTab, control: Str) -> List<Spot> {
  if not handles.has(control) {
    return [0.6, 0.8, 0.9].map(share => along(tab, control, share))
  }

  start = middle_of(tab, control)
  [0.0, 23.0, 34.0].map(across => start.moved(across, 0.0))
}

test "a touch on any control is kept if it's lifted, dropped if it's interrupted, and never hangs" {
  set_time_limit(5m)
  (tab, is_lifted) = (open_page(), each(true, false))
  (frond, its_code) = (formulas(tab), copied_code(tab))
  for control in Dial.all.map(dial => "{dial.label}") + handles {
    path = path_on(tab, control)
    Pointer.finger.press_at(tab, path[0])
    Pointer.finger.move_to(tab, path[1])
    dragged = formulas(tab)
    expect dragged != frond
    if is_lifted { tab.finger_up() } else { tab.cancel_touch() }
    wait(100ms)
    expect formulas(tab) == if is_lifted { dragged } else { frond }
    expect (copied_code(tab) != its_code) == is_lifted and tab.is_enabled("Undo") == is_lifted
    expect tab.has_text(css("#sifted"), "Measured")
    if is_lifted { tab.click("Undo") }
    wait(400ms)
  }
}

// The frame's numbers, and where each slider's thumb is.
fn panel(tab: BrowserTab) -> List<Text> {
  formulas(tab) + Dial.all.map(dial => tab.value(dial.label))
}

// Each of these takes a drag back. The sliders try them in turn, and then so do the handles.
const ways_out: List<List<Text>> = [
  ["escape"],
  ["shift", "escape"],
  ["ctrl+z"],
  ["escape", "escape"],
]

test "once a drag of any control is taken back, it changes nothing until it's let go" {
  set_time_limit(5m)
  (tab, pointer) = (open_page(), each(Pointer.all))
  frond = panel(tab)
  for index, control in Dial.all.map(dial => "{dial.label}") + handles {
    path = path_on(tab, control)
    pointer.press_at(tab, path[0])
    pointer.move_to(tab, path[1])
    for key in ways_out[index % ways_out.size] { tab.press(key) }
    expect panel(tab) == frond
    pointer.move_to(tab, path[2])
    expect panel(tab) == frond
    pointer.let_go(tab)
    wait(500ms)
    expect panel(tab) == frond and tab.is_disabled("Undo")
    expect tab.has_text(css("#sifted"), "Measured")
  }
}

test "Undo and Redo change the mate only at a pick, and choosing one is no step" {
  set_time_limit(120s)
  tab = open_page()
  tab.click("Iron")
  cross_with(tab, "Crozier")
  tab.click("Hybrid 1")
  hybrid = specimen_in(tab)

  // This changes nothing, so it's no step, and the pick keeps its mate.
  tab.click("Iron")
  tab.click("Flip")
  choose_mate(tab, "Moss")
  for (button, name) in [("Undo", "Moss"), ("Undo", "Crozier"), ("Undo", "Crozier")] {
    tab.click(button)
    expect mate_name(tab) == name
  }

  choose_mate(tab, "Plume")
  expect tab.is_disabled("Undo")
  tab.click("Redo")
  expect mate_name(tab) == "Plume"
  tab.click("Redo")
  expect mate_name(tab) is none and specimen_in(tab) == hybrid
  tab.click("Undo")
  expect mate_name(tab) == "Crozier"
  tab.click("Redo")
  choose_mate(tab, "Frost")
  tab.click("Redo")
  expect mate_name(tab) == "Frost"

  // A mutation's pick has no mate to bring back or to end.
  tab.click("Undo")
  tab.click("Stop crossing")
  wait(200ms)
  tab.click("Mutation 1")
  choose_mate(tab, "Moss")
  for key in ["ctrl+z", "ctrl+shift+z", "ctrl+z"] { tab.press(key) }
  expect mate_name(tab) == "Moss" and specimen_in(tab) == hybrid
}

test "a Redo with nothing to redo, or an Undo that takes back a drag, leaves the mate alone" {
  set_time_limit(120s)
  tab = open_page()
  cross_with(tab, "Crozier")
  tab.click("Hybrid 1")
  hybrid = specimen_in(tab)
  choose_mate(tab, "Moss")
  tab.press("ctrl+shift+z")
  pull(tab, ".grip-knob", 300.0, 300.0)
  tab.press("ctrl+z")
  tab.pointer_up()
  expect mate_name(tab) == "Moss" and specimen_in(tab) == hybrid
}

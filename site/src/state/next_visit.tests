import test_tabs { BrowserTab, wait }
import ../driving { open_page, work_in }

with test_tabs

const link_a = "/?fern=106_manganese_8636.2153.-2153.8636.0.2000_691.-2923.1553.1302.0.1600_-402.1902.1236.618.0.800_100.0.0.2200.0.0"
const link_b = "/?fern=112_manganese_5481.-2603.2440.5847.0.3600_4692.3644.-3409.5016.0.3000_-1578.-3415.-3236.1666.0.1200_300.0.0.4200.0.0"

fn work_after(tab: BrowserTab, labels: [Str]) -> List<Text> {
  for label in labels { tab.click(label) }
  work_in(tab)
}

fn work_at(tab: BrowserTab, link: Str) -> List<Text> {
  tab.visit(link)
  wait(10ms)
  work_in(tab)
}

fn next_visit_after(tabs: [BrowserTab]) -> List<Text> {
  for tab in tabs { tab.close() }
  work_in(open_page())
}

test "going back to a link's fern by Undo or Redo leaves mine for the next visit" {
  set_time_limit(120s)
  tab = open_page()
  mine = work_after(tab, ["Mutation 1"])
  a = work_at(tab, link_a)
  if each(true, false) {
    expect work_at(tab, link_b) != a and work_after(tab, ["Undo"]) == a
  } else {
    expect work_after(tab, ["Undo"]) == mine and work_after(tab, ["Redo"]) == a
  }

  expect next_visit_after([tab]) == mine
}

test "a link's fern is my work once I change it" {
  set_time_limit(120s)
  tab = open_page()
  tab.click("Mutation 1")
  a = work_at(tab, link_a)
  in_iron = work_after(tab, ["Iron"])
  expect in_iron != a and next_visit_after([tab]) == in_iron
}

test "undoing my changes to a link's fern gives the next visit mine again, even after a reload" {
  set_time_limit(120s)
  tab = open_page()
  mine = work_after(tab, ["Mutation 1"])
  a = work_at(tab, link_a)
  tab.reload()
  expect work_after(tab, ["Iron", "Undo"]) == a and next_visit_after([tab]) == mine
}

test "undoing my changes to a link's fern leaves what another tab has changed since" {
  set_time_limit(120s)
  first = open_page()
  first.click("Mutation 1")
  a = work_at(first, link_a)
  first.click("Iron")
  second = open_page()

  // The second way ends at the very fern that the first tab saved.
  theirs = if each(true, false) {
    work_after(second, ["Moss"])
  } else {
    work_after(second, ["Flip", "Undo"])
  }

  expect work_after(first, ["Undo"]) == a and next_visit_after([first, second]) == theirs
}

import test_tabs { wait }
import ../driving { choose_mate, cross_with, mate_name, open_page, specimen_in }
import ../pointing { pull }

with test_tabs

test "Undo and Redo change the mate only at a pick, and choosing one is no step" {
  set_time_limit(120s)
  tab = open_page()
  tab.click("Iron")
  cross_with(tab, "Crozier")
  tab.click("Hybrid 1")
  hybrid = specimen_in(tab)

  // This changes nothing, so it's no step, and the pick keeps its mate.
  tab.click("Iron")
  tab.click("Flip")
  choose_mate(tab, "Moss")
  for (button, name) in [("Undo", "Moss"), ("Undo", "Crozier"), ("Undo", "Crozier")] {
    tab.click(button)
    expect mate_name(tab) == name
  }

  choose_mate(tab, "Plume")
  expect tab.is_disabled("Undo")
  tab.click("Redo")
  expect mate_name(tab) == "Plume"
  tab.click("Redo")
  expect mate_name(tab) is none and specimen_in(tab) == hybrid
  tab.click("Undo")
  expect mate_name(tab) == "Crozier"
  tab.click("Redo")
  choose_mate(tab, "Frost")
  tab.click("Redo")
  expect mate_name(tab) == "Frost"

  // A mutation's pick has no mate to bring back or to end.
  tab.click("Undo")
  tab.click("Stop crossing")
  wait(200ms)
  tab.click("Mutation 1")
  choose_mate(tab, "Moss")
  for key in ["ctrl+z", "ctrl+shift+z", "ctrl+z"] { tab.press(key) }
  expect mate_name(tab) == "Moss" and specimen_in(tab) == hybrid
}

test "a Redo with nothing to redo, or an Undo that takes back a drag, leaves the mate alone" {
  set_time_limit(120s)
  tab = open_page()
  cross_with(tab, "Crozier")
  tab.click("Hybrid 1")
  hybrid = specimen_in(tab)
  choose_mate(tab, "Moss")
  tab.press("ctrl+shift+z")
  pull(tab, ".grip-knob", 300.0, 300.0)
  tab.press("ctrl+z")
  tab.pointer_up()
  expect mate_name(tab) == "Moss" and specimen_in(tab) == hybrid
}

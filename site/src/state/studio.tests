import test_tabs { BrowserTab, css, wait }
import ../driving {
  choose_mate, copied_code, cross_with, formulas, mate_name, open_page, specimen_in,
}
import ../pointing { Pointer, Spot, along, middle_of, pull }
import ../rules/dial { Dial }

with test_tabs

const handles: List<Text> = [".handles .tag", ".grip-knob", ".grip-top", ".grip-side"]

// Where to press a slider or a handle, and two spots to slide it to.
fn path_on(tab: BrowserTab, control: Str) -> List<Spot> {
  if not handles.has(control) {
    return [0.6, 0.8, 0.9].map(share => along(tab, control, share))
  }

  start = middle_of(tab, control)
  [0.0, 23.0, 34.0].map(across => start.moved(across, 0.0))
}

test "a touch on any control is kept if it's lifted, dropped if it's interrupted, and never hangs" {
  set_time_limit(5m)
  (tab, is_lifted) = (open_page(), each(true, false))
  (frond, its_code) = (formulas(tab), copied_code(tab))
  for control in Dial.all.map(dial => "{dial.label}") + handles {
    path = path_on(tab, control)
    Pointer.finger.press_at(tab, path[0])
    Pointer.finger.move_to(tab, path[1])
    dragged = formulas(tab)
    expect dragged != frond
    if is_lifted { tab.finger_up() } else { tab.cancel_touch() }
    wait(100ms)
    expect formulas(tab) == if is_lifted { dragged } else { frond }
    expect (copied_code(tab) != its_code) == is_lifted and tab.is_enabled("Undo") == is_lifted
    expect tab.has_text(css("#sifted"), "Measured")
    if is_lifted { tab.click("Undo") }
    wait(400ms)
  }
}

// The frame's numbers, and where each slider's thumb is.
fn panel(tab: BrowserTab) -> List<Text> {
  formulas(tab) + Dial.all.map(dial => tab.value(dial.label))
}

// Each of these takes a drag back. The sliders try them in turn, and then so do the handles.
const ways_out: List<List<Text>> = [
  ["escape"],
  ["shift", "escape"],
  ["ctrl+z"],
  ["escape", "escape"],
]

test "once a drag of any control is taken back, it changes nothing until it's let go" {
  set_time_limit(5m)
  (tab, pointer) = (open_page(), each(Pointer.all))
  frond = panel(tab)
  for index, control in Dial.all.map(dial => "{dial.label}") + handles {
    path = path_on(tab, control)
    pointer.press_at(tab, path[0])
    pointer.move_to(tab, path[1])
    for key in ways_out[index % ways_out.size] { tab.press(key) }
    expect panel(tab) == frond
    pointer.move_to(tab, path[2])
    expect panel(tab) == frond
    pointer.let_go(tab)
    wait(500ms)
    expect panel(tab) == frond and tab.is_disabled("Undo")
    expect tab.has_text(css("#sifted"), "Measured")
  }
}

test "Undo and Redo change the mate only at a pick, and choosing one is no step" {
  set_time_limit(120s)
  tab = open_page()
  tab.click("Iron")
  cross_with(tab, "Crozier")
  tab.click("Hybrid 1")
  hybrid = specimen_in(tab)

  // This changes nothing, so it's no step, and the pick keeps its mate.
  tab.click("Iron")
  tab.click("Flip")
  choose_mate(tab, "Moss")
  for (button, name) in [("Undo", "Moss"), ("Undo", "Crozier"), ("Undo", "Crozier")] {
    tab.click(button)
    expect mate_name(tab) == name
  }

  choose_mate(tab, "Plume")
  expect tab.is_disabled("Undo")
  tab.click("Redo")
  expect mate_name(tab) == "Plume"
  tab.click("Redo")
  expect mate_name(tab) is none and specimen_in(tab) == hybrid
  tab.click("Undo")
  expect mate_name(tab) == "Crozier"
  tab.click("Redo")
  choose_mate(tab, "Frost")
  tab.click("Redo")
  expect mate_name(tab) == "Frost"

  // A mutation's pick has no mate to bring back or to end.
  tab.click("Undo")
  tab.click("Stop crossing")
  wait(200ms)
  tab.click("Mutation 1")
  choose_mate(tab, "Moss")
  for key in ["ctrl+z", "ctrl+shift+z", "ctrl+z"] { tab.press(key) }
  expect mate_name(tab) == "Moss" and specimen_in(tab) == hybrid
}

test "a Redo with nothing to redo, or an Undo that takes back a drag, leaves the mate alone" {
  set_time_limit(120s)
  tab = open_page()
  cross_with(tab, "Crozier")
  tab.click("Hybrid 1")
  hybrid = specimen_in(tab)
  choose_mate(tab, "Moss")
  tab.press("ctrl+shift+z")
  pull(tab, ".grip-knob", 300.0, 300.0)
  tab.press("ctrl+z")
  tab.pointer_up()
  expect mate_name(tab) == "Moss" and specimen_in(tab) == hybrid
}

import test_tabs { css, wait }
import ../driving { corners, open_page, stain_samples }
import ../pointing { overlay, pull }

with test_tabs

fn is_midway(a: (F64, F64), b: (F64, F64), x: F64, y: F64) -> Bool {
  ((a.0 + b.0) / 2.0).is_near(x, 2.0) and ((a.1 + b.1) / 2.0).is_near(y, 2.0)
}

test "a frame and its stain follow the pointer, and the whole drag is one step" {
  set_time_limit(120s)
  tab = open_page()
  (before, stain_before) = (corners(tab, 3), stain_samples(tab))
  pull(tab, ".frame.ink-3 .tag", 600.0, 700.0)
  tab.point_at(overlay, 550.0, 600.0)
  expect is_midway(corners(tab, 3)[0], corners(tab, 3)[3], 550.0, 600.0)
  wait(1s)
  expect stain_samples(tab) != stain_before
  tab.pointer_up()
  tab.click("Undo")
  expect corners(tab, 3) == before and tab.is_disabled("Undo")
}

test "the top handle skews a frame, and leaves its base where it was" {
  set_time_limit(120s)
  tab = open_page()
  before = corners(tab, 2)
  pull(tab, ".grip-top", 300.0, 500.0)
  after = corners(tab, 2)
  expect after[..2] == before[..2] and is_midway(after[2], after[3], 300.0, 500.0)
}

test "the view holds still during a drag, and then backs off to show a frame that left it" {
  set_time_limit(120s)
  tab = open_page()
  stem = corners(tab, 4)
  pull(tab, ".frame.ink-3 .tag", 1200.0, 500.0)
  wait(1s)
  expect corners(tab, 4) == stem
  tab.pointer_up()
  wait(1s)
  expect corners(tab, 3).all(((x, y)) => 0.0 < x < 1000.0 and 0.0 < y < 1000.0)
}

test "a click selects a frame, and leaves nothing to undo" {
  set_time_limit(120s)
  tab = open_page()
  tab.click(css(".frame.ink-4 .tag"))
  expect tab.count(css(".handles.ink-4")) == 1 and tab.is_disabled("Undo")
}

test "hiding the frames ends a drag, and they can be shown again" {
  set_time_limit(120s)
  tab = open_page()
  pull(tab, ".grip-knob", 400.0, 400.0)
  tab.press_in("Hide frames", "enter")
  tab.pointer_up()
  expect tab.count(css(".frame")) == 0
  tab.click("Show frames")
  shown = corners(tab, 2)
  tab.point_at(overlay, 500.0, 200.0)
  expect corners(tab, 2) == shown
}

test "the side handle moves a frame's corner, and leaves its top where it was" {
  set_time_limit(120s)
  tab = open_page()
  before = corners(tab, 2)
  pull(tab, ".grip-side", 600.0, 720.0)
  after = corners(tab, 2)
  expect after[1].0.is_near(600.0, 2.0) and after[1].1.is_near(720.0, 2.0)
  expect is_midway(
    after[2],
    after[3],
    (before[2].0 + before[3].0) / 2.0,
    (before[2].1 + before[3].1) / 2.0,
  )
}

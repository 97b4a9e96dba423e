import test_tabs { css }
import ../driving { formulas, open_page }

with test_tabs

test "the sliders show the selected frame, and set its numbers" {
  set_time_limit(120s)
  tab = open_page()
  tab.click("Frame 3")
  expect tab.texts(css(".reading")) == ["60°", "0°", "41%", "28%", "0%", "9%"]
  tab.type("Turn", "90")
  tab.type("Across", "-125")
  expect formulas(tab) == ["x′ = +0.0000x +0.4100y −1.2500", "y′ = +0.2800x +0.0000y +0.0900"]
  expect tab.texts(css("#shrinkage")) == ["Shrinks every line to 41% or less."]
  tab.click("Flip")
  expect formulas(tab)[1] == "y′ = −0.2800x +0.0000y +0.0900"
}

test "skewing a large frame stops at the limit, and the page says why" {
  set_time_limit(120s)
  tab = open_page()
  tab.click("Frame 1")
  tab.type("Skew", "60")
  expect tab.texts(css("#shrinkage"))
    == ["Shrinks every line to 95% or less. That's the limit, so the picture can't run away."]
}

test "a slider's whole drag is one step" {
  set_time_limit(120s)
  tab = open_page()
  before = formulas(tab)
  tab.point_at("Turn", 20.0, 13.0)
  tab.pointer_down()
  for x in [40.0, 70.0, 100.0] { tab.point_at("Turn", x, 13.0) }
  tab.pointer_up()
  expect formulas(tab) != before
  tab.click("Undo")
  expect formulas(tab) == before and tab.is_disabled("Undo")
}

test "turning the stem by the arrow keys doesn't skew it" {
  set_time_limit(120s)
  tab = open_page()
  tab.click("Frame 4")
  for _ in 0..20 { tab.press_in("Turn", "right") }
  expect tab.texts(css(".reading")) == ["20°", "0°", "18%", "1%", "0%", "0%"]
}

test "there are from two to eight frames" {
  set_time_limit(120s)
  tab = open_page()
  for _ in 0..4 { tab.click("Add") }
  expect tab.count(css(".frame")) == 8 and tab.is_disabled("Add")
  expect tab.attribute("Frame 8", "aria-pressed") == "true"
  for _ in 0..6 { tab.click("Remove") }
  expect tab.count(css(".frame")) == 2 and tab.is_disabled("Remove")
}

test "a lock stays with its frame when an earlier one is removed" {
  set_time_limit(120s)
  tab = open_page()
  tab.click("Lock frame 3")
  tab.click("Remove")
  expect tab.value("Turn") == "60" and tab.attribute("Lock frame 2", "aria-pressed") == "true"
  expect tab.attribute("Lock frame 3", "aria-pressed") == "false"
}

test "a locked frame can be changed by hand, and stays locked" {
  set_time_limit(120s)
  tab = open_page()
  tab.click("Lock frame 2")
  tab.type("Up", "50")
  tab.click("Frame 2")
  expect formulas(tab)[1].ends_with("+0.5000")
  expect tab.attribute("Lock frame 2", "aria-pressed") == "true"
}

import test_tabs
import ../driving { formulas, open_page }

with test_tabs

test "a reload keeps this tab's fern, though another tab has changed its own since" {
  set_time_limit(120s)
  (first, second) = (open_page(), open_page())
  first.click("Mutation 1")
  bred = formulas(first)
  second.click("Moss")
  first.reload()
  expect formulas(first) == bred
}

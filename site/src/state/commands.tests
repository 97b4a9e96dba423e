import test_tabs { css }
import ../driving { open_page }

with test_tabs

test "holding F a moment too long still keeps the favorite" {
  set_time_limit(120s)
  tab = open_page()
  tab.key_down("f")
  tab.key_repeat("f")
  tab.key_up("f")
  expect tab.count(css(".favorite")) == 1
}

import test_tabs { css, wait }
import ../driving { open_page }

with test_tabs

test "holding F a moment too long still keeps the favorite" {
  set_time_limit(120s)
  tab = open_page()
  tab.key_down("f")
  tab.key_repeat("f")
  tab.key_up("f")
  expect tab.count(css(".favorite")) == 1
}

test "of all the shortcuts, only Undo and Redo act again while they're held" {
  set_time_limit(120s)
  tab = open_page()
  for starter in ["Moss", "Plume", "Frost"] { tab.click(starter) }
  for command in all {
    keys = command.keys.replace("mod", "ctrl").split('+').list()
    for key in keys { tab.key_down(key) }
    wait(100ms)
    after_one_press = tab.screen()
    tab.key_repeat(keys[keys.size - 1])
    has_repeated = tab.screen() != after_one_press
    expect (command.id, has_repeated) == (command.id, command.id is :undo | :redo)
    for key in keys { tab.key_up(key) }
  }
}

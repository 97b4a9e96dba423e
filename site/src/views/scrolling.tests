import test_tabs { BrowserTab, css, open_blank_tab, wait }
import ../driving { offered }

with test_tabs

const slider = css("[aria-label='Coverage to offer']")

fn open_on_phone() -> BrowserTab {
  tab = open_blank_tab()
  tab.add_touch_screen()
  tab.resize(390, 800)
  tab.visit("/")
  tab.set_frame_rate(10)
  wait(1s)
  tab
}

fn press(tab: BrowserTab, label: Str) {
  tab.tap(label)
  wait(300ms)
}

fn scroll_to_middle(tab: BrowserTab, target: Str) {
  tab.scroll_by(css("html"), 0.0, tab.bounding_box(target).y - 400.0)
}

// The range as it's written out, and then where its thumbs are.
fn range_in(tab: BrowserTab) -> List<Text> {
  tab.texts(css(".scale strong")) + [tab.value("Least coverage"), tab.value("Most coverage")]
}

test "a scroll from the coverage slider leaves the range, both broods and the look back" {
  set_time_limit(120s)
  tab = open_on_phone()
  first = offered(tab)
  press(tab, "Breed again")
  newer = offered(tab)
  press(tab, "Last brood")

  // These are just right of its middle, its two ends and its two thumbs.
  for share in [0.55, 0.01, 0.99, 0.2, 0.8] {
    scroll_to_middle(tab, slider)
    box = tab.bounding_box(slider)
    tab.finger_down(slider, box.width * share, box.height / 2.0)
    wait(100ms)
    tab.finger_move(slider, box.width * share, box.height / 2.0 + 200.0)
    tab.finger_up()
    wait(300ms)
    expect tab.bounding_box(slider).y > box.y + 100.0
    expect range_in(tab) == ["Offer 20% to 80%", "20", "80"]
    expect tab.texts(css("#mutations-title")) == ["Last brood"] and offered(tab) == first
    expect tab.count(css(".offer[aria-disabled=false]")) == 9
  }

  press(tab, "Last brood")
  expect offered(tab) == newer
}

test "a tap or a sideways drag on the coverage slider sets the range" {
  set_time_limit(120s)
  tab = open_on_phone()
  scroll_to_middle(tab, slider)
  box = tab.bounding_box(slider)
  tab.finger_down(slider, box.width * 0.55, box.height / 2.0)
  tab.finger_up()
  wait(300ms)
  expect range_in(tab) == ["Offer 20% to 53%", "20", "53"]
  expect offered(tab).size == 9 and offered(tab).all(percent => 20 <= percent <= 53)

  tab.finger_down(slider, box.width * 0.2, box.height / 2.0)
  tab.finger_move(slider, box.width * 0.4, box.height / 2.0)
  expect range_in(tab) == ["Offer 41% to 53%", "41", "53"]
  tab.finger_up()
  wait(300ms)
  expect range_in(tab) == ["Offer 41% to 53%", "41", "53"]
  expect offered(tab).size > 0 and offered(tab).all(percent => 41 <= percent <= 53)
}

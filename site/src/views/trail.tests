import test_tabs { BrowserTab, css, wait }
import ../driving { open_page, stain, stain_samples }

with test_tabs

fn point_position(tab: BrowserTab, name: Str) -> F64 {
  (tab.attribute(css(".point"), name)?.to_float() else panic("there's no point")) / 1000.0
}

test "a replay starts from bare stone, stains it under the point, and ends with the same fern" {
  set_time_limit(120s)
  tab = open_page()
  finished = stain_samples(tab)
  width = tab.bounding_box(stain).width
  tab.click("Watch it form")
  expect stain_samples(tab).all(opacity => opacity < 20)
  wait(1500ms)
  expect tab.count(css(".landing")) == 3
  frame = [1, 2, 3, 4].first_where(number => tab.count(css(".point.ink-{number}")) == 1)
    else panic("the point has no ink")
  expect tab.texts(css("#hops")) == ["Hop 3, to the same spot in frame {frame}"]
  expect tab.count(css(".selected.ink-{frame}")) == 1
  expect tab.color_at(stain, width * point_position(tab, "cx"), width * point_position(tab, "cy")).a
    > 150
  wait(12s)
  expect tab.is_visible("Watch it form") and stain_samples(tab) == finished
}

test "Stop ends a replay, and so does a change to the fern" {
  set_time_limit(120s)
  tab = open_page()
  for button in ["Stop", "Flip"] {
    tab.click("Watch it form")
    expect tab.count(css(".landing")) == 1
    tab.click(button)
    expect tab.count(css(".landing")) == 0
  }
}

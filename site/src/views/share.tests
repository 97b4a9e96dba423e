import test_tabs { wait }
import ../driving { copied_code, formulas, open_page }

with test_tabs

const warning = "That link's fern is damaged, so it wasn't opened."

test "a link opens the same specimen, and Undo brings back the work that it replaced" {
  set_time_limit(120s)
  tab = open_page()
  tab.click("Crozier")
  tab.click("Malachite")
  crozier = formulas(tab)
  code = copied_code(tab)
  expect tab.is_visible("Copied a link to this fern.")
  tab.click("Moss")
  tab.click("Iron")
  moss = formulas(tab)

  tab.visit("/?fern={code}")
  wait(10ms)
  expect formulas(tab) == crozier and tab.attribute("Malachite", "aria-pressed") == "true"
  expect tab.address() == "/"
  tab.click("Undo")
  expect formulas(tab) == moss
}

test "a damaged link is explained, and changes nothing" {
  set_time_limit(120s)
  tab = open_page("/?fern=iron_9999")
  expect tab.is_visible(warning) and tab.is_disabled("Undo")
}

// A page takes too long to load to try every cut here. link_code.tests does that.
test "a copied link that's cut short is refused, and the tab's fern stays" {
  set_time_limit(5m)
  tab = open_page()
  for button in each(List<Text>(), ["Remove", "Remove"], ["Add", "Add", "Add", "Add"]) {
    tab.click(button)
  }

  tab.click("Frame 2")
  (sent, code) = (formulas(tab), copied_code(tab))
  tab.click("Moss")
  moss = formulas(tab)
  for size in [code.size - 1, code.find_last('_') else panic("it has frames"), 0] {
    tab.visit("/?fern={code.first_bytes(size)}")
    wait(10ms)
    expect tab.is_visible(warning) and formulas(tab) == moss
  }

  tab.visit("/?fern={code}")
  wait(10ms)
  expect not tab.is_visible(warning) and formulas(tab) == sent and copied_code(tab) == code
}

test "a link that was sent before codes gave their size still opens" {
  set_time_limit(120s)
  tab = open_page()
  two_frames = "manganese_8289.440.-434.8388.0.1700_1622.-3233.2404.2181.0.1700"
  frond = ("{two_frames}_-1400.3551.2425.2050.0.900_100.0.0.1800.0.0", copied_code(tab))
  for button in ["Frame 4", "Remove", "Remove"] { tab.click(button) }
  for (older, newer) in [frond, (two_frames, copied_code(tab))] {
    tab.click("Moss")
    tab.click("Iron")
    tab.visit("/?fern={older}")
    wait(10ms)
    expect not tab.is_visible(warning) and copied_code(tab) == newer
  }
}

type NoClipboard {}

NoClipboard is Copier {
  fn copy_text(self, _text: Str) -> Copier.copy_text { :refused }
}

test "a refused clipboard is explained, and isn't called a success" with Copier = NoClipboard {} {
  set_time_limit(120s)
  tab = open_page()
  tab.click("Copy link")
  expect tab.is_visible("This browser wouldn't copy the link.")
  expect not tab.is_visible("Copied a link to this fern.")
}

import test_tabs { wait }
import ../driving { formulas, open_page }
import ../rules/judged { twig }

with test_tabs

test "a link opens the same specimen, and Undo brings back the work that it replaced" {
  set_time_limit(120s)
  tab = open_page()
  tab.click("Crozier")
  tab.click("Malachite")
  crozier = formulas(tab)
  tab.click("Copy link")
  expect tab.is_visible("Copied a link to this fern.")
  (_, some(query)) = (tab.copied() else "").cut('?') else panic("no link was copied")
  tab.click("Moss")
  tab.click("Iron")
  moss = formulas(tab)

  tab.visit("/?{query}")
  wait(10ms)
  expect formulas(tab) == crozier and tab.attribute("Malachite", "aria-pressed") == "true"
  expect tab.address() == "/"
  tab.click("Undo")
  expect formulas(tab) == moss
}

test "looking at a friend's link doesn't lose the work of an earlier visit" {
  set_time_limit(120s)
  yesterday = open_page()
  yesterday.click("Mutation 1")
  bred = formulas(yesterday)
  yesterday.close()

  today = open_page("/?fern={twig}")
  expect formulas(today) != bred
  today.close()
  expect formulas(open_page()) == bred
}

test "a damaged link is explained, and changes nothing" {
  set_time_limit(120s)
  tab = open_page("/?fern=iron_9999")
  expect tab.is_visible("That link's fern is damaged, so it wasn't opened.")
    and tab.is_disabled("Undo")
}

type NoClipboard {}

NoClipboard is Copier {
  fn copy_text(self, _text: Str) -> Copier.copy_text { :refused }
}

test "a refused clipboard is explained, and isn't called a success" with Copier = NoClipboard {} {
  set_time_limit(120s)
  tab = open_page()
  tab.click("Copy link")
  expect tab.is_visible("This browser wouldn't copy the link.")
  expect not tab.is_visible("Copied a link to this fern.")
}

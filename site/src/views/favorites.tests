import test_tabs { css, wait }
import ../driving { favorite_names, formulas, open_page, save_favorites, stain, unread_notice }
import ../picture/specimen { Specimen }
import ../rules/starters { Starter }

with test_tabs

fn names_of(starters: [Starter]) -> List<Text> {
  starters.map(starter => Specimen { fern: starter.fern() }.latin_name())
}

test "a favorite outlasts a reload, as the work does, and brings back its fern and mineral" {
  set_time_limit(120s)
  tab = open_page()
  frond = formulas(tab)
  tab.click("Iron")
  tab.click("Favorite")
  tab.click("Plume")
  tab.click("Azurite")
  plume = formulas(tab)
  tab.reload()
  expect formulas(tab) == plume and tab.attribute("Favorite", "aria-pressed") == "false"
  tab.click(css(".favorite"))
  expect formulas(tab) == frond and tab.attribute("Iron", "aria-pressed") == "true"
}

test "the heart lets a favorite go again, even after a frame has been locked" {
  set_time_limit(120s)
  tab = open_page()
  tab.click("Favorite")
  expect tab.count(css(".favorite")) == 1
  tab.click("Lock frame 1")
  tab.click("Favorite")
  expect tab.count(css(".favorite")) == 0
}

test "the same fern in another mineral is another favorite, with the same name as its slab" {
  set_time_limit(120s)
  tab = open_page()
  for button in ["Favorite", "Iron"] { tab.click(button) }
  expect tab.attribute("Favorite", "aria-pressed") == "false"
  tab.click("Favorite")
  expect favorite_names(tab) == ["Lithopteris repetens", "Lithopteris repetens"]
  tab.click("Split the slab")
  wait(1s)
  expect tab.value("Label") == "Lithopteris repetens"
  tab.click("Save picture")
  wait(1s)
  expect tab.downloads().map(file => file.name) == ["Lithopteris repetens.png"]
}

test "two tabs share their favorites, and each keeps its own fern" {
  set_time_limit(120s)
  (first, second) = (open_page(), open_page())
  frond = formulas(first)
  second.click("Moss")
  first.click("Favorite")
  second.click("Favorite")
  expect first.count(css(".favorite")) == 2 and formulas(first) == frond
}

test "a reload keeps the locks but not the history or the range, and a favorite has no locks" {
  set_time_limit(120s)
  tab = open_page()
  tab.click("Lock frame 3")
  tab.click("Favorite")
  tab.type("Least coverage", "40")
  expect tab.is_enabled("Undo") and tab.is_visible("Offer 40% to 80%")
  tab.reload()
  expect tab.is_disabled("Undo") and tab.is_visible("Offer 20% to 80%")
  expect tab.attribute("Lock frame 3", "aria-pressed") == "true"
  tab.click(css(".favorite"))
  expect tab.attribute("Lock frame 3", "aria-pressed") == "false"
}

test "a damaged favorite is left out and explained, and the others outlast the heart" {
  set_time_limit(120s)
  tab = open_page()
  for button in ["Frond", "Favorite", "Moss", "Favorite", "Plume", "Favorite"] { tab.click(button) }
  damaged = (tab.stored(:local, "favorites") else "").replace("8289", "9999")
  tab.store(:local, "favorites", damaged, is_heard: false)
  tab.reload()
  wait(10ms)
  expect favorite_names(tab) == names_of([:plume, :moss]) and tab.is_visible(unread_notice)

  tab.click("Frost")
  tab.click("Favorite")
  tab.reload()
  wait(10ms)
  expect favorite_names(tab) == names_of([:frost, :plume, :moss])
    and not tab.is_visible(unread_notice)
  expect tab.stored(:local, "favorites.unread") == damaged
}

test "favorites that aren't a list are explained and set aside, and having none needs no notice" {
  set_time_limit(120s)
  tab = open_page()
  expect not tab.is_visible(unread_notice)
  tab.store(:local, "favorites", `[{"fern":`, is_heard: false)
  tab.reload()
  wait(10ms)
  expect favorite_names(tab).is_empty() and tab.is_visible(unread_notice)
  tab.click("Favorite")
  expect favorite_names(tab) == names_of([:frond])
  expect tab.stored(:local, "favorites.unread") == `[{"fern":`
}

test "the whole stone stays in view beside the last of many favorites" {
  set_time_limit(120s)
  tab = open_page()
  save_favorites(tab, 60)
  for (width, height) in [(1440, 900), (1070, 600), (1920, 1080)] {
    tab.resize(width, height)
    tab.scroll_by(css("html"), 0.0, 100_000.0)
    for target in [css(".favorite:last-child"), stain] {
      box = tab.bounding_box(target)
      expect box.y >= 0.0 and box.y + box.height <= F64(height)
    }
  }
}

test "the stone doesn't cover the favorites where they're below it" {
  set_time_limit(120s)
  tab = open_page()
  save_favorites(tab, 60)
  for width in [1060, 390] {
    tab.resize(width, 800)
    tab.scroll_by(css("html"), 0.0, 100_000.0)
    expect tab.bounding_box(stain).y + tab.bounding_box(stain).height < 0.0
  }
}

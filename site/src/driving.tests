// Steps and questions that the page tests share.
import json
import test_tabs { BrowserTab, css, open_blank_tab, open_tab, wait }
import ./picture/specimen { Specimen }
import ./rules/starters { Starter }

pub const stain = css("#stain")
pub const unread_notice = "A favorite couldn't be read, so it's been left out."

pub fn open_page(address: Str = "/") -> BrowserTab {
  tab = open_tab(address)
  tab.set_frame_rate(10)
  wait(1s)
  tab
}

pub fn open_on_phone(width: Int, height: Int) -> BrowserTab {
  tab = open_blank_tab()
  tab.add_touch_screen()
  tab.resize(width, height)
  tab.visit("/")
  tab.set_frame_rate(10)
  wait(1s)
  tab
}

// This is long enough for a brood to be bred and drawn.
pub fn wait_for_brood() { wait(200ms) }

// Clicks each button in turn, and waits for any breeding after each.
pub fn press(tab: BrowserTab, labels: [Str]) {
  for label in labels {
    tab.click(label)
    wait_for_brood()
  }
}

// The stain's opacity at 25 spots around the middle of the stage.
pub fn stain_samples(tab: BrowserTab) -> List<Int> {
  side = tab.bounding_box(stain).width
  List.filled_by(
    25,
    i => tab.color_at(stain, side * F64(3 + i % 5) / 10.0, side * F64(3 + i / 5) / 10.0).a,
  )
}

// A frame's corners as they're drawn, counterclockwise from the left end of its base.
pub fn corners(tab: BrowserTab, number: Int) -> List<(F64, F64)> {
  points =
    tab.attribute(css(".frame.ink-{number} .outline"), "points") else panic("it has no points")
  points.split(' ').list().map(point => {
    [x, y] =
      point.split(',').list().filter_map(it => it.to_float()) else panic("that isn't a point")
    (x, y)
  })
}

// The selected frame's six numbers, as the panel shows them.
pub fn formulas(tab: BrowserTab) -> List<Text> { tab.texts(css(".formulas p")) }

// The second frame's numbers and lock, and the mineral.
pub fn work_in(tab: BrowserTab) -> List<Text> {
  formulas(tab) + [tab.attribute("Lock frame 2", "aria-pressed") else "", tab.name_of(stain)]
}

pub fn favorite_names(tab: BrowserTab) -> List<Text> {
  List.filled_by(tab.count(css(".favorite")), i => tab.name_of(css(".favorite:nth-child({i + 1})")))
}

// Each is Crozier, with its second frame at its own height.
pub fn save_favorites(tab: BrowserTab, count: Int) {
  specimens = List.filled_by(count, number => {
    var fern = Starter.crozier.fern()
    fern.parts[1].frame.f += number
    Specimen { fern }
  })

  tab.store(:local, "favorites", json.encode(specimens))
}

// The selector of the tile in this place, counting from 1.
pub fn tile(number: Int) -> Text { ".offer:nth-child({number})" }

// The percents of the mutations or hybrids on offer. A dimmed brood has none.
pub fn offered(tab: BrowserTab) -> List<Int> {
  tab.texts(css(".offer span"))
    .map(text => text.replace("%", "").to_int() else panic("that isn't a percent"))
}

// Whether this tile has yet to get its picture, which is when its canvas is given a size.
pub fn is_blank(tab: BrowserTab, number: Int) -> Bool {
  tab.count(css("{tile(number)} canvas[width]")) == 0
}

// What's on the stone, as the tab has saved it.
pub fn specimen_in(tab: BrowserTab) -> Specimen {
  specimen_of(tab.stored(:session, "tab_specimen"))
}

// What the next visit would begin with.
pub fn next_visit_in(tab: BrowserTab) -> Specimen { specimen_of(tab.stored(:local, "specimen")) }

fn specimen_of(saved: Str?) -> Specimen {
  text = saved else return Specimen { fern: Starter.frond.fern() }
  json.try_decode<Specimen>(text) else panic("the saved specimen can't be read")
}

pub fn copied_code(tab: BrowserTab) -> Text {
  tab.click("Copy link")
  (_, some(code)) = (tab.copied() else "").cut_text("?fern=") else panic("no link was copied")
  code
}

// This doesn't wait for the hybrids.
pub fn choose_mate(tab: BrowserTab, name: Str) {
  tab.click("Cross with…")
  tab.click(css(".candidate", text: name))
}

pub fn cross_with(tab: BrowserTab, name: Str) {
  choose_mate(tab, name)
  wait_for_brood()
}

pub fn mate_name(tab: BrowserTab) -> Text? { tab.texts(css("#mate strong")).first() }

pub fn sifted(tab: BrowserTab) -> Text { tab.texts(css("#sifted")).join("") }

// The red of some pixels along the middle of a chip, which is 240 pixels wide.
pub fn chip_samples(tab: BrowserTab, holder: Str) -> List<Int> {
  chip = css("{holder} canvas")
  pixel = tab.bounding_box(chip).width / 240.0
  List.filled_by(8, i => tab.color_at(chip, (50.5 + 20.0 * F64(i)) * pixel, 120.5 * pixel).r)
}

// The range as it's written out, and then where its thumbs are.
pub fn range_in(tab: BrowserTab) -> List<Text> {
  tab.texts(css(".scale strong")) + [tab.value("Least coverage"), tab.value("Most coverage")]
}

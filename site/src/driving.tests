// Steps and questions that the page tests share.
import test_tabs { BrowserTab, css, open_tab, wait }

pub const stain = css("#stain")

pub fn open_page(address: Str = "/") -> BrowserTab {
  tab = open_tab(address)
  wait(1s)
  tab
}

// The stain's opacity at 25 spots around the middle of the stage.
pub fn stain_samples(tab: BrowserTab) -> List<Int> {
  side = tab.bounding_box(stain).width
  List.filled_by(
    25,
    i => tab.color_at(stain, side * F64(3 + i % 5) / 10.0, side * F64(3 + i / 5) / 10.0).a,
  )
}

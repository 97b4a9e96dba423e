// Saves the specimen that's on the stone. Each tab has its own, which outlasts a reload, and the
// next visit begins with whichever was changed last, in any tab.
import page
import storage
import ../picture/specimen { Specimen }
import ../rules/starters { Starter }

// A specimen on the stone is the one that the page opened with, a link's, or a person's own change.
pub type Source = opening | link | change

pub data OnStone { specimen: Specimen, source: Source }

// Each save for the next visit has its own stamp, since another tab may save the very same
// specimen.
data Save { specimen: Specimen, stamp: Text }

// This page's latest save, and what was there before its unbroken run of saves began.
data Run { before: Save, latest: Save }

live next_specimen = storage.slot("specimen", Specimen { fern: Starter.frond.fern() })
live next_stamp = storage.slot("specimen_stamp", "", shows_notice: false)
live tab_specimen = storage.slot("tab_specimen", @next_specimen.value, area: :session)
live tab_has_link = storage.slot("tab_has_link", false, area: :session, shows_notice: false)

// What this page saved last, or until then, what it has to open with.
pub var on_stone = OnStone {
  specimen: @tab_specimen.value,
  source: if @tab_has_link.value { :link } else { :opening },
}

var run: Run? = none

// Only a person's own work may replace the next visit's specimen, which may be from another tab.
pub fn save(take now: OnStone) {
  before = replace(edit @on_stone, now)
  save_for_this_tab()
  match @on_stone.source {
    :change => keep_for_next_visit()

    // Undoing a change is a change too, but opening the page or undoing a link isn't.
    :opening => if before.source == :change { keep_for_next_visit() }

    // Being back at a link's specimen means that every change to it has been undone.
    :link => restore_next_visit()
  }
}

// Back and Forward can bring this page back as it was, after another has saved its own specimen.
task save_on_return {
  loop {
    await Window.wait_for(["pageshow"])
    save_for_this_tab()
  }
}

fn save_for_this_tab() {
  @tab_specimen.set(@on_stone.specimen)
  @tab_has_link.set(@on_stone.source == :link)
}

fn keep_for_next_visit() {
  latest = Save { specimen: @on_stone.specimen, stamp: page.uuid() }
  found = read_next_visit()
  @run = Run {
    before: if @run is some(run) and run.latest == found { run.before } else { found },
    latest,
  }

  write_next_visit(latest)
}

// Puts back what this page's saves replaced, unless another page has saved since.
fn restore_next_visit() {
  if @run.take() is some(run) and run.latest == read_next_visit() { write_next_visit(run.before) }
}

// A page hears of no saves while the browser keeps it for Back.
fn read_next_visit() -> Save {
  @next_specimen.read_again()
  @next_stamp.read_again()
  Save { specimen: @next_specimen.value, stamp: @next_stamp.value }
}

fn write_next_visit(saved: Save) {
  @next_specimen.set(saved.specimen)
  @next_stamp.set(saved.stamp)
}

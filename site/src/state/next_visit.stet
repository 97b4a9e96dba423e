// The specimen that the next visit begins with, which is whichever was changed last, in any tab.
import page
import storage
import ../picture/specimen { Specimen }
import ../rules/starters { Starter }

// Each save has its own stamp, since another tab may save the very same specimen.
data Save { specimen: Specimen, stamp: Text }

// This page's latest save, and what was there before its unbroken run of saves began.
data Run { before: Save, latest: Save }

live saved_specimen = storage.slot("specimen", Specimen { fern: Starter.frond.fern() })
live saved_stamp = storage.slot("specimen_stamp", "", shows_notice: false)
var run: Run? = none

pub live specimen = @saved_specimen.value

pub fn keep(specimen: Specimen) {
  latest = Save { specimen, stamp: page.uuid() }
  found = read()
  @run = Run {
    before: if @run is some(run) and run.latest == found { run.before } else { found },
    latest,
  }

  write(latest)
}

// Puts back what this page's saves replaced, unless another page has saved since.
pub fn take_back() {
  if @run.take() is some(run) and run.latest == read() { write(run.before) }
}

// A page hears of no saves while the browser keeps it for Back.
fn read() -> Save {
  @saved_specimen.read_again()
  @saved_stamp.read_again()
  Save { specimen: @saved_specimen.value, stamp: @saved_stamp.value }
}

fn write(save: Save) {
  @saved_specimen.set(save.specimen)
  @saved_stamp.set(save.stamp)
}

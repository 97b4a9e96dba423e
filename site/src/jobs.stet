// The jobs that a browser may fail to do, and whose failure the page explains. Each is a port, so
// that a test can make it fail.
import browser
import worker
import ./engine
import ./picture/bitmap { Side }
import ./picture/specimen { Specimen }
import ./views/canvas { png_of }

pub port Breeder {
  breed() within forever -> bred | no_worker
}

pub port Splitter {
  split(specimen: Specimen, half_width: Side) within forever -> split(List<u8>) | no_worker
}

pub port Saver {
  save_plate(file_name: Str) within forever -> saved | refused
}

pub port Copier {
  copy_text(text: Str) within forever -> copied | refused
}

pub data InBrowser {}

pub InBrowser is Splitter {
  fn split(self, specimen: Specimen, half_width: Side) -> Splitter.split {
    pixels = await worker.run(() => engine.slab_pixels(specimen, half_width)) else return :no_worker
    :split(pixels)
  }
}

pub InBrowser is Saver {
  fn save_plate(self, file_name: Str) -> Saver.save_plate {
    picture = await png_of(document.element("canvas#plate")) else return :refused
    Files.download(File([picture], file_name, type: "image/png"))
    :saved
  }
}

pub InBrowser is Copier {
  fn copy_text(self, text: Str) -> Copier.copy_text {
    if await Clipboard.write(text) { :copied } else { :refused }
  }
}

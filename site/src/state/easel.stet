// Has the workers paint the page's pictures. They take their jobs in order, so a picture that can
// wait is held back here until nothing else needs them.
import browser
import worker
import ../engine
import ../picture/bitmap { Side }
import ../picture/mineral { Mineral }
import ../picture/specimen { Specimen }
import ../picture/tally { Exposure }
import ../rules/fern { Fern }
import ../views/canvas { show_pixels }
import ./nursery
import ./workers

// Whatever comes next may have to wait for this many pictures.
const most_in_spare_time = 4

pub type Picture = stone(Side, seed: Int) | stain(Fern, Mineral, Exposure) | chip(Specimen, Side)

data Job { canvas: HTMLCanvasElement, picture: Picture }

var urgent_count = 0
var backlog: List<Job> = []

live has_spare_time = @urgent_count == 0 and not nursery.is_breeding

pub fn paint(canvas: HTMLCanvasElement, picture: Picture) {
  @urgent_count += 1
  _exit = on_exit(() => @urgent_count -= 1)
  await paint_in_worker(canvas, picture)
}

pub fn paint_in_spare_time(canvas: HTMLCanvasElement, picture: Picture) {
  @backlog.push(Job { canvas, picture })
}

task clear_backlog {
  _ = await all_of(List.filled(most_in_spare_time, 0), _ => await take_jobs())
}

fn take_jobs() {
  loop {
    await until @has_spare_time and not @backlog.is_empty()
    job = next_job() else continue
    await paint_in_worker(job.canvas, job.picture)
  }
}

// Those in sight come first, and a canvas that has left the page is forgotten.
fn next_job() -> Job? {
  @backlog.retain(job => job.canvas.is_connected)
  if @backlog.is_empty() { return none }
  index = @backlog.find_where(job => is_in_sight(job.canvas)) else 0
  @backlog.remove(index)
}

fn is_in_sight(canvas: HTMLCanvasElement) -> Bool {
  box = canvas.get_bounding_client_rect()
  box.bottom > 0.0 and box.top < F64(window.inner_height)
}

fn paint_in_worker(canvas: HTMLCanvasElement, picture: Picture) {
  // No picture is given up on.
  claim show_pixels called

  loop {
    done_before = workers.jobs_done
    if await worker.run(() => picture.pixels_and_width()) is some((pixels, width)) {
      workers.note_job_done()
      return show_pixels(canvas, pixels, width)
    }

    // A worker couldn't be fetched.
    await until workers.jobs_done > done_before
  }
}

fn Picture.pixels_and_width(self) -> (List<u8>, Int) {
  match self {
    :stone(side, seed) => (engine.stone_pixels(side, seed), side)
    :stain(fern, mineral, exposure) =>
      (engine.stain_pixels(fern, mineral, exposure), exposure.width)
    :chip(specimen, side) => (engine.chip_pixels(specimen, side), side)
  }
}

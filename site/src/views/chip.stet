import browser
import worker
import ../engine
import ../picture/specimen { Specimen }
import ./canvas { show_pixels }

const side = 240

// A small picture of a specimen, on its own piece of stone.
pub view Chip(specimen: Specimen) {
  <canvas
    class="stone-chip"
    aria-hidden="true"
    key={specimen}
    on.mount={await paint(element, specimen)}
  ></canvas>
}

fn paint(canvas: HTMLCanvasElement, specimen: Specimen) {
  pixels = await worker.run(() => engine.chip_pixels(specimen, side)) else return
  show_pixels(canvas, pixels, side)
}

// The stone that the fern is worked on.
import browser
import worker
import ../engine
import ./canvas { show_pixels }

const stone_pixels = 900

pub view Stage() {
  <div class="stage">
    <canvas id="stone" aria-hidden="true" on.mount={await paint_stone(element)}></canvas>
  </div>
}

fn paint_stone(canvas: HTMLCanvasElement) {
  pixels = await worker.run(() => engine.stone(stone_pixels, 3)) else return
  show_pixels(canvas, pixels, stone_pixels)
}

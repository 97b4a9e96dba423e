// The stone that the fern is worked on.
import browser
import worker
import ../engine
import ../picture/tally { Exposure }
import ../rules/camera { Camera }
import ../rules/starters { Starter }
import ./canvas { show_pixels }

const stone_side = 900

pub view Stage() {
  <div class="stage">
    <canvas id="stone" aria-hidden="true" on.mount={await paint_stone(element)}></canvas>
    <canvas
      id="stain"
      role="img"
      aria-label="A fern"
      on.mount={await paint_stain(element)}
    ></canvas>
  </div>
}

fn paint_stone(canvas: HTMLCanvasElement) {
  pixels = await worker.run(() => engine.stone_pixels(stone_side, 3)) else return
  show_pixels(canvas, pixels, stone_side)
}

fn paint_stain(canvas: HTMLCanvasElement) {
  fern = Starter.frond.fern()
  camera = Camera.around(engine.bounds_of(fern), 0.85)
  exposure = Exposure { camera, width: 1320, height: 1320, hops: 5_000_000 }
  pixels = await worker.run(() => engine.stain_pixels(fern, :manganese, exposure)) else return
  show_pixels(canvas, pixels, exposure.width)
}

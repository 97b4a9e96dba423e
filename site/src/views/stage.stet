// The stone that the fern is worked on.
import browser
import worker
import ../engine
import ../picture/specimen { Specimen }
import ../picture/tally { Exposure }
import ../rules/camera { Camera }
import ../state/studio
import ./canvas { show_pixels }
import ./minerals { Minerals }

const stone_side = 900

pub view Stage() {
  live camera = Camera.around(engine.bounds_of(studio.specimen.fern), 0.85)

  // A quick draft keeps up with a drag, and a sharp picture follows once things are still.
  task paint_stain {
    restart on studio.specimen.fern.frames(), studio.specimen.mineral, @camera

    await next_draw()
    canvas = document.element("canvas#stain")
    Specimen { fern, mineral } = studio.specimen
    draft = Exposure { camera: @camera, width: 440, height: 440, hops: 160_000 }
    show_pixels(canvas, engine.stain_pixels(fern, mineral, draft), draft.width)

    await sleep(120ms)
    sharp = Exposure { camera: @camera, width: 1320, height: 1320, hops: 5_000_000 }
    pixels = await worker.run(() => engine.stain_pixels(fern, mineral, sharp)) else return
    show_pixels(canvas, pixels, sharp.width)
  }

  <section class="bench" aria-label="The stone">
    <div class="stage">
      <canvas id="stone" aria-hidden="true" on.mount={await paint_stone(element)}></canvas>
      <canvas
        id="stain"
        role="img"
        aria-label="A fern of {studio.specimen.mineral.name} on limestone"
      ></canvas>
    </div>
    <div class="tools"><Minerals/></div>
  </section>
}

fn paint_stone(canvas: HTMLCanvasElement) {
  pixels = await worker.run(() => engine.stone_pixels(stone_side, 3)) else return
  show_pixels(canvas, pixels, stone_side)
}

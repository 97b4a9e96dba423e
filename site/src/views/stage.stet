// The stone that the fern is worked on.
import browser
import worker
import ../engine
import ../picture/specimen { Specimen }
import ../picture/tally { Exposure }
import ../state/lens
import ../state/studio
import ./canvas { show_pixels }
import ./minerals { Minerals }
import ./overlay { Overlay }

const stone_side = 900

pub view Stage() {
  // A quick draft keeps up with a drag, and a sharp picture follows once things are still.
  task paint_stain {
    restart on studio.specimen.fern.frames(), studio.specimen.mineral, lens.camera

    await next_draw()
    canvas = document.element("canvas#stain")
    Specimen { fern, mineral } = studio.specimen
    draft = Exposure { camera: lens.camera, width: 440, height: 440, hops: 160_000 }
    show_pixels(canvas, engine.stain_pixels(fern, mineral, draft), draft.width)

    await sleep(120ms)
    sharp = Exposure { camera: lens.camera, width: 1320, height: 1320, hops: 5_000_000 }
    pixels = await worker.run(() => engine.stain_pixels(fern, mineral, sharp)) else return
    show_pixels(canvas, pixels, sharp.width)
  }

  <section class="bench" aria-label="The stone">
    <div class="stage">
      <canvas id="stone" aria-hidden="true" on.mount={await paint_stone(element)}></canvas>
      <canvas
        id="stain"
        role="img"
        aria-label="A fern of {studio.specimen.mineral.name} on limestone"
      ></canvas>
      <Overlay/>
    </div>
    <div class="tools"><Minerals/></div>
  </section>
}

fn paint_stone(canvas: HTMLCanvasElement) {
  pixels = await worker.run(() => engine.stone_pixels(stone_side, 3)) else return
  show_pixels(canvas, pixels, stone_side)
}

// The stone that the fern is worked on.
import browser
import icons { Icon }
import ../engine
import ../picture/specimen { Specimen }
import ../picture/tally { Exposure }
import ../state/easel
import ../state/lens
import ../state/replay { draft_hops }
import ../state/studio
import ./canvas { show_pixels }
import ./minerals { Minerals }
import ./overlay { Overlay }
import ./trail { Trail }

const stone_side = 900
const draft_side = 440
const sharp_side = 1320
const sharp_hops = 5_000_000

pub view Stage() {
  var shows_frames = true

  live replayed_hops = if replay.is_playing { some(replay.hops) } else { none }

  task keep_painted {
    restart on studio.specimen.fern.frames(), studio.specimen.mineral, lens.camera, @replayed_hops

    await next_draw()
    await paint_stain(document.element("canvas#stain"), @replayed_hops)
  }

  fn toggle_frames() {
    studio.settle()
    @shows_frames = not @shows_frames
  }

  <section class="bench" aria-label="The stone">
    <div class="stage">
      <canvas
        id="stone"
        aria-hidden="true"
        on.mount={await easel.paint(element, :stone(stone_side, 3))}
      ></canvas>
      <canvas
        id="stain"
        role="img"
        aria-label="A fern of {studio.specimen.mineral.name} on limestone"
      ></canvas>
      if @shows_frames { <Overlay/> }
      if replay.is_playing { <Trail/> }
    </div>
    <div class="tools">
      <Minerals/>
      <button class="ghost" on.click={replay.toggle()}>
        <Icon name={if replay.is_playing { icons.square } else { icons.play }}/>
        if replay.is_playing { "Stop" } else { "Watch it form" }
      </button>
      <button class="ghost" on.click={toggle_frames()}>
        <Icon name={if @shows_frames { icons.eye_off } else { icons.eye }}/>
        <span class="wording">
          if @shows_frames { "Hide frames" } else { "Show frames" }
        </span>
      </button>
    </div>
  </section>
}

// A quick draft keeps up with a drag, and a sharp picture follows once things are still.
fn paint_stain(canvas: HTMLCanvasElement, replayed_hops: Int?) {
  Specimen { fern, mineral } = studio.specimen
  draft = Exposure {
    camera: lens.camera,
    width: draft_side,
    height: draft_side,
    hops: u32(replayed_hops else draft_hops),
  }

  show_pixels(canvas, engine.stain_pixels(fern, mineral, draft), draft_side)
  if replayed_hops is not none { return }

  await sleep(120ms)
  sharp = Exposure { ..draft, width: sharp_side, height: sharp_side, hops: sharp_hops }
  await easel.paint(canvas, :stain(fern, mineral, sharp))
}

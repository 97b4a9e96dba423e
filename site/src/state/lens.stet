// Where the stage is looking. It holds still during a press, and moves afterward only if it must.
import ../engine
import ../rules/bounds { Bounds }
import ../rules/camera { Camera }
import ../rules/shape { Shape, whole_picture }
import ./gesture
import ./studio

const share_of_stage = 0.85
const glide_ms = 280.0

live bounds = bounds_to_show()

pub var camera = Camera.around(@bounds, share_of_stage)

fn bounds_to_show() -> Bounds {
  fern = studio.settled.fern
  stain = engine.bounds_of(fern)
  corners = fern.parts.flat_map(part => Shape.of(part.frame).corners())
  Bounds.around(corners + whole_picture.corners() + [stain.low, stain.high])
}

task keep_in_view {
  run while gesture.stone_press is none
  restart on @bounds

  // A fern that wasn't just shaped by hand is always centered afresh.
  if studio.last_shaped == studio.settled.fern and @camera.suits(@bounds) { return }
  target = Camera.around(@bounds, share_of_stage)
  if not Window.matches_media("(prefers-reduced-motion: reduce)") { await glide_to(target) }
  @camera = target
}

fn glide_to(target: Camera) {
  from = @camera
  start = await Window.next_frame()
  loop {
    progress = (await Window.next_frame() - start) / glide_ms
    if progress >= 1.0 { return }
    @camera = from.mix(target, 1.0 - (1.0 - progress).powi(3))
  }
}

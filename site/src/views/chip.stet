import browser
import ../picture/specimen { Specimen }
import ../state/easel

const side = 240

// A small picture of a specimen, on its own piece of stone.
pub view Chip(specimen: Specimen, can_wait: Bool = false) {
  <canvas
    class="stone-chip"
    aria-hidden="true"
    key={specimen}
    on.mount={
      if can_wait {
        easel.paint_in_spare_time(element, :chip(specimen, side))
      } else {
        await easel.paint(element, :chip(specimen, side))
      }
    }
  ></canvas>
}

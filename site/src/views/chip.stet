import browser
import ../picture/specimen { Specimen }
import ../state/easel

const side = 240

// A small picture of a specimen, on its own piece of stone. Unless it can wait, it says when it's
// blank, as it is for each new specimen, and then when that's drawn.
pub view Chip(specimen: Specimen, can_wait: Bool = false, on.blank, on.drawn: Specimen) {
  <canvas
    class="stone-chip"
    aria-hidden="true"
    key={specimen}
    on.mount={
      if can_wait {
        easel.paint_in_spare_time(element, :chip(specimen, side))
      } else {
        on.blank()
        await easel.paint(element, :chip(specimen, side))
        on.drawn(specimen)
      }
    }
  ></canvas>
}

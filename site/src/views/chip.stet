// Small pictures of specimens, each on its own piece of stone.
import browser
import ../picture/specimen { Specimen }
import ../state/easel

const side = 240

// This says when it's blank, as it is for each new specimen, and then when that's drawn.
pub view Chip(specimen: Specimen, on.blank, on.drawn: Specimen) {
  <canvas
    class="stone-chip"
    aria-hidden="true"
    key={specimen}
    on.mount={
      on.blank()
      await easel.paint(element, :chip(specimen, side))
      on.drawn(specimen)
    }
  ></canvas>
}

// There may be hundreds of favorites, so their pictures wait for all the others.
pub view FavoriteChip(specimen: Specimen) {
  <canvas
    class="stone-chip"
    aria-hidden="true"
    key={specimen}
    on.mount={easel.paint_in_spare_time(element, :chip(specimen, side))}
  ></canvas>
}

import ../picture/mineral { Mineral }
import ../state/studio

pub view Minerals() {
  <div class="minerals" role="group" aria-label="Mineral">
    for mineral in Mineral.all {
      <button
        class="plain"
        aria-label={mineral.label}
        data-tip={mineral.label}
        aria-pressed={studio.specimen.mineral == mineral}
        style.background-color="rgb({mineral.thin >> 16} {(mineral.thin >> 8) & 255} {mineral.thin & 255})"
        on.click={studio.set_mineral(mineral)}
      ></button>
    }
  </div>
}

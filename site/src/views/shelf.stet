import ../picture/specimen { Specimen }
import ../rules/starters { Starter }
import ../state/studio
import ./chip { Chip }

pub view Shelf() {
  <section class="starters" aria-labelledby="starters-title">
    <h2 id="starters-title">"Start from"</h2>
    <div class="chips">
      for starter in Starter.all {
        <button class="plain tile" on.click={studio.set_fern(starter.fern())}>
          <Chip specimen={Specimen { fern: starter.fern() }}/>
          <span>{starter.label}</span>
        </button>
      }
    </div>
  </section>
}

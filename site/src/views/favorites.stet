import icons { Icon }
import ../state/cabinet
import ../state/studio
import ./chip { FavoriteChip }

pub view FavoriteButton() {
  <button
    class="ghost heart"
    aria-pressed={cabinet.has_current}
    on.click={cabinet.toggle_current()}
  >
    <Icon name={icons.heart}/><span class="wording">"Favorite"</span>
  </button>
}

pub view Favorites() {
  <section aria-labelledby="favorites-title">
    <h2 id="favorites-title">"Favorites"</h2>
    if cabinet.favorites.is_empty() {
      <p class="hint">"Press the heart to keep a fern here, in this browser."</p>
    }
    <div class="chips">
      for specimen in cabinet.favorites key specimen {
        <button
          class="plain tile favorite"
          aria-label={specimen.latin_name()}
          data-tip={specimen.latin_name()}
          on.click={studio.set_specimen(specimen)}
        >
          <FavoriteChip specimen={specimen}/>
        </button>
      }
    </div>
  </section>
}

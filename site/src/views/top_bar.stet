import icons { Icon }
import ../state/studio
import ./favorites { FavoriteButton }
import ./help { HelpButton }
import ./share { ShareButton }
import ./slab_dialog { SlabDialog }

pub view TopBar() {
  var is_splitting = false

  <header>
    <hgroup>
      <h1>"Ferns in the Stone"</h1>
      <p>"The whole picture repeats inside each frame. Drag one and see."</p>
    </hgroup>
    <div class="buttons">
      <button
        class="ghost icon"
        aria-label="Undo"
        data-tip="Undo"
        disabled={not studio.can_undo}
        on.click={studio.step_back()}
      >
        <Icon name={icons.undo_2}/>
      </button>
      <button
        class="ghost icon"
        aria-label="Redo"
        data-tip="Redo"
        disabled={not studio.can_redo}
        on.click={studio.step_forward()}
      >
        <Icon name={icons.redo_2}/>
      </button>
      <HelpButton/>
      <FavoriteButton/>
      <ShareButton/>
      <button class="primary" on.click={@is_splitting = true}>
        <Icon name={icons.pickaxe}/>"Split the slab"
      </button>
    </div>
  </header>
  if @is_splitting {
    <SlabDialog specimen={studio.settled} on.close={@is_splitting = false}/>
  }
}

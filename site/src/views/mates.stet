// Choosing a mate to cross the fern with.
import icons { Icon }
import widgets/dialog
import ../picture/specimen { Specimen }
import ../rules/starters { Starter }
import ../state/cabinet
import ../state/crossing { Mate }
import ./chip { Chip, FavoriteChip }

pub view CrossButton() {
  var is_choosing = false

  fn choose(take mate: Mate) {
    crossing.begin(mate)
    @is_choosing = false
  }

  <button id="cross" class="small" aria-haspopup="dialog" on.click={@is_choosing = true}>
    <Icon name={icons.blend}/>"Cross with…"
  </button>
  if @is_choosing {
    <Chooser on.choose={choose(value)} on.close={@is_choosing = false}/>
  }
}

view Chooser(on.choose: Mate, on.close) {
  <dialog.Dialog class="chooser" aria-labelledby="chooser-title" on.close={on.close()}>
    <header>
      <h2 id="chooser-title">"Choose a mate"</h2>
      <button class="ghost icon" aria-label="Close" on.click={on.close()}>
        <Icon name={icons.x}/>
      </button>
    </header>
    <h3>"Starters"</h3>
    <div class="chips">
      for starter in Starter.all {
        mate = Mate { name: starter.label, specimen: Specimen { fern: starter.fern() } }
        <Candidate name={mate.name} on.choose={on.choose(mate)}>
          <Chip specimen={mate.specimen}/>
        </Candidate>
      }
    </div>
    <h3>"Favorites"</h3>
    if cabinet.favorites.is_empty() {
      <p class="hint">"Press the heart to keep a fern, and you can cross with it too."</p>
    }
    <div class="chips">
      for specimen in cabinet.favorites key specimen {
        mate = Mate { name: specimen.latin_name(), specimen }
        <Candidate name={mate.name} on.choose={on.choose(mate)}>
          <FavoriteChip specimen={specimen}/>
        </Candidate>
      }
    </div>
  </dialog.Dialog>
}

view Candidate(name: Str, children: view(), on.choose) {
  <button class="plain tile candidate" on.click={on.choose()}>
    children()
    <small>{name}</small>
  </button>
}

pub view PresentMate(mate: Mate) {
  // This button goes with the mate, so the focus has to move.
  fn stop() {
    crossing.stop()
    Window.focus("cross")
  }

  <div id="mate">
    <Chip specimen={mate.specimen}/>
    <p>"With " <strong>{mate.name}</strong></p>
    <button class="small" on.click={stop()}>"Stop crossing"</button>
    <p class="hint">"A tile's numbers are the frames that only the mate has."</p>
  </div>
}

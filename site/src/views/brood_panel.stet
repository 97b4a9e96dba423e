// The tiles of the brood in sight, be it mutations, hybrids or the last brood, and their controls.
import icons { Icon }
import ../picture/specimen { Specimen }
import ../rules/brood { Brood, brood_size }
import ../rules/mutation { Wildness }
import ../state/crossing
import ../state/nursery
import ../state/studio
import ./chip { Chip }
import ./mates { CrossButton, PresentMate }

pub view BroodPanel() {
  <section aria-labelledby="mutations-title">
    <header>
      <h2 id="mutations-title">
        if crossing.has_mate {
          "Hybrids"
        } else if nursery.is_looking_back {
          "Last brood"
        } else {
          "Mutations"
        }
      </h2>
      <CrossButton/>
    </header>
    if crossing.mate is some(mate) {
      <PresentMate mate={mate}/>
    } else {
      <p class="hint lead" aria-live="polite">
        {lead(nursery.obstacles.has(:range), nursery.obstacles.has(:lock))}
      </p>
    }
    <div class="chips brood">
      for index in 0..brood_size { <Offer index={index}/> }
      if not nursery.is_stale
          and nursery.in_sight?.brood is some(brood)
          and brood.offspring.is_empty() {
        <p class="barren" role="status">{why_barren(brood)}</p>
      }
    </div>
    <Controls/>
  </section>
}

// Each fits on one line, so that the tiles stay put as the broods are compared.
table lead(range_is_in_way: Bool, lock_is_in_way: Bool) -> Str {
  false | false => "Pick one to breed from it."
  true  | false => "To pick a dimmed one, widen your range."
  false | true  => "To pick a dimmed one, unlock your frames."
  true  | true  => "Widen your range and unlock frames to pick one."
}

// A stale brood stays in sight until the next is ready, but it's dimmed and can't be chosen, as a
// blank tile is. The button isn't `disabled`, since that would take the keyboard's focus away at
// each generation.
view Offer(index: Int) {
  if nursery.in_sight?.brood is some(brood) and nursery.tiles.get(index) is some(child) {
    from_mate = brood.marks_of(child)
    <button
      class="plain tile offer"
      aria-label="{brood.kind().label} {index + 1}"
      aria-description={description(child.coverage, from_mate)}
      aria-disabled={nursery.offer_at(index) is none}
      on.click={if not is_second_click(event) { nursery.adopt(index) }}
    >
      <Chip
        specimen={Specimen { fern: child.fern, mineral: studio.settled.mineral }}
        on.blank={nursery.note_blank(index)}
        on.drawn={nursery.note_drawn(index, value.fern)}
      />
      if not nursery.is_stale {
        <span>"{child.coverage}%"</span>
        <small class="marks">
          for number in from_mate { <b class="ink-{number}">{number}</b> }
        </small>
      }
    </button>
  } else {
    <div class="vacant"></div>
  }
}

fn description(percent: Int, from_mate: [Int]) -> Text {
  solid = "It's {percent}% solid."
  if from_mate.is_empty() { return solid }
  noun = if from_mate.size == 1 { "frame" } else { "frames" }
  "{solid} Only the mate has {noun} {from_mate.map(number => "{number}").join(", ")}."
}

fn why_barren(brood: Brood) -> Str {
  match brood.kind() {
    :hybrid if brood.tried.is_empty() => "No hybrid is possible. Try another mate, or fewer locks."
    :hybrid => "No hybrid is in your range. Widen it, or try another mate."
    :mutation if brood.parent.parts.all(part => part.is_locked) =>
      "Every frame is locked. Unlock one to see mutations."
    :mutation => "No mutation fell in your range. Widen it, or try wilder ones."
  }
}

view Controls() {
  <div class="controls">
    <div class="segmented" role="group" aria-label="How far to mutate">
      for wildness in Wildness.all {
        <button
          class="small"
          aria-pressed={nursery.wildness == wildness}
          disabled={crossing.has_mate}
          on.click={nursery.set_wildness(wildness)}
        >
          {wildness.label}
        </button>
      }
    </div>
    <div class="broods">
      <button on.click={nursery.breed_again(is_second_click: is_second_click(event))}>
        <Icon name={icons.dices}/>"Breed again"
      </button>
      <button
        aria-pressed={nursery.is_looking_back}
        disabled={not nursery.can_look_back}
        on.click={nursery.toggle_look_back()}
      >
        <Icon name={icons.history}/>"Last brood"
      </button>
    </div>
  </div>
}

// The second click of a double click, or any after it, comes to a brood that nobody has looked at
// yet. So it neither picks from that brood nor keeps it.
fn is_second_click(event: PointerEvent) -> Bool { event.click_count > 1 }

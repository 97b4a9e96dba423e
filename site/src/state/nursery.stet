// The mutations on offer, or the hybrids if there's a mate. They're bred afresh whenever anything
// that they depend on changes. The last brood can be looked at in their place.
import worker
import widgets/toasts
import ../engine
import ../jobs { Breeder }
import ../rules/brood { MeasuredBrood, Obstacle, Offspring, Range, start_after, usual_range }
import ../rules/coverage { coverage }
import ../rules/fern { Fern }
import ../rules/hybrid { descends, hybrids_of }
import ../rules/mutation { Wildness, inherits, keeps_locks }
import ./crossing
import ./gesture
import ./studio
import ./workers

pub var range = usual_range
pub var wildness = Wildness.bold
var seed = new_seed()
pub var is_breeding = true

// The newest brood, and the one that was last picked from or bred past.
var present_brood: MeasuredBrood? = none
var last_brood: MeasuredBrood? = none
var wants_last_brood = false

// Breeding ends a look back, but the last brood stays in sight until the next is ready. The present
// one may never have been seen.
var last_brood_lingers = false

// The fern that's drawn on each tile, by its place. A tile is blank for a moment before that.
var pictures = Map<Int, Fern>()

pub live plural = if crossing.has_mate { "hybrids" } else { "mutations" }
pub live has_failed = not @is_breeding and @present_brood is none
pub live can_look_back = @last_brood is not none and not crossing.has_mate
pub live is_looking_back = @wants_last_brood and @can_look_back

// The present brood is for the fern, locks, mate and range that you have now.
live is_up_to_date = not @is_breeding
  and (@present_brood?.brood.is_for(studio.specimen.fern, crossing.mate_fern, @range) else false)

// The brood that has the tiles, and those of its offspring that are on them.
pub live in_sight = if @is_looking_back or (@is_breeding and @last_brood_lingers) {
  @last_brood
} else {
  @present_brood
}

pub live tiles = @in_sight?.tiles() else []

// What's in sight is only there until the next brood is ready.
pub live is_stale = not @is_looking_back and not @is_up_to_date

// Why some of the last brood can't be picked, while it's being looked at.
pub live obstacles: List<Obstacle> = if @is_looking_back {
  @tiles.flat_map(child => child.obstacles(studio.specimen.fern, @range))
} else {
  []
}

// Whatever sets the last brood, it's one that was drawn.
tested claim @last_brood?.was_drawn != false

task keep_breeding {
  restart on studio.settled.fern, crossing.mate_fern, @range, @wildness, @seed

  @is_breeding = true
  if @wants_last_brood { @last_brood_lingers = true }
  @wants_last_brood = false

  // This lets a slider come to rest.
  await sleep(60ms)
  if await Breeder.breed() is :bred {
    workers.note_job_done()
  } else {
    @present_brood = none
    toasts.show("No {@plural} could be bred. Check your connection.")
  }

  @is_breeding = false
  @last_brood_lingers = false
}

// A new brood may have its pictures already, since a tile keeps its own if its fern stays the same.
task follow_pictures {
  restart on @pictures, @present_brood

  if edit @present_brood is some(measured) { measured.note_pictures(@pictures) }
}

pub fn note_blank(index: Int) { _ = @pictures.swap_remove(index) }

pub fn note_drawn(index: Int, fern: Fern) { @pictures[index] = fern }

pub data InWorker {}

pub InWorker is Breeder {
  fn breed(self) -> Breeder.breed { await breed_in_worker() }
}

// This keeps the brood itself, since a proof can't trust one that a port returns.
fn breed_in_worker() -> Breeder.breed {
  (parent, wanted, how_wild, chance) = (studio.settled.fern, @range, @wildness, @seed)
  @present_brood = if crossing.mate_fern is some(mate) {
    await worker.run(() => MeasuredBrood(engine.cross_of(parent, mate, wanted, chance)))
  } else {
    await worker.run(() => MeasuredBrood(engine.brood_of(parent, wanted, how_wild, chance)))
  }

  if @present_brood is none { :no_worker } else { :bred }
}

fn new_seed() -> Int { Random.below(1 << 30) }

// What the last brood becomes at a pick or at Breed again.
fn brood_to_keep() -> MeasuredBrood? {
  has_mutations = not crossing.has_mate and not @tiles.is_empty() and @in_sight?.brood.mate is none
  if has_mutations and @in_sight?.was_drawn == true { @in_sight } else { @last_brood }
}

pub fn toggle_look_back() {
  claim if old @can_look_back { @wants_last_brood != old @wants_last_brood }

  // It changes neither brood, nor anything that would breed afresh.
  claim @present_brood == old @present_brood and @last_brood == old @last_brood
  claim @is_breeding == old @is_breeding and @last_brood_lingers == old @last_brood_lingers
  claim @seed == old @seed and @range == old @range and @wildness == old @wildness
  claim crossing.mate == old crossing.mate

  // Every change to the fern or its history goes through one of these.
  claim never uses studio.settle
  claim never uses gesture.reshape

  @wants_last_brood = @can_look_back and not @is_looking_back
}

pub fn breed_again(is_second_click: Bool = false) {
  // It goes on through a brood of more than nine, and doesn't breed another in its place.
  claim if old @is_up_to_date and old @present_brood is some(was) and was.brood.offspring.size > 9 {
    @seed == old @seed
      and @present_brood?.brood == was.brood
      and @present_brood?.start == start_after(1, was.start, was.brood.offspring.size)
  }

  // It keeps the mutations in sight, if there are any and they've all been drawn. The second half
  // of a double click is no choice to leave those that the first half bred.
  claim if is_second_click
      or old (crossing.has_mate or @tiles.is_empty() or @in_sight?.brood.mate is not none)
      or old (@in_sight?.was_drawn != true) {
    @last_brood == old @last_brood
  } else {
    @last_brood == old @in_sight
  }

  if not is_second_click { @last_brood = brood_to_keep() }
  if @is_up_to_date and edit @present_brood is some(measured) and measured.has_others() {
    measured.show_next()
  } else {
    @seed = new_seed()
  }
}

pub fn set_range(range: Range) { @range = range }

pub fn set_wildness(wildness: Wildness) { @wildness = wildness }

// What picking this tile would give, if it can be picked. The claims say what never can.
pub fn offer_at(index: Int) -> Offspring? {
  // These are about the range, the fern, the locks and the mate as they are now.
  claim if result is some(child) { @range.low <= coverage(child.fern) <= @range.high }
  claim if result is some(child) {
    if crossing.mate_fern is some(mate) {
      hybrids_of(studio.specimen.fern, mate).has(child.fern)
        and descends(child.fern.parts, studio.specimen.fern, mate)
    } else if @is_looking_back {
      keeps_locks(child.fern, studio.specimen.fern)
    } else {
      inherits(child.fern, studio.specimen.fern)
    }
  }

  // Whichever brood it's from, nobody loses a frame that they've locked.
  claim if result is some(child) {
    every part in studio.specimen.fern.parts { not part.is_locked or child.fern.parts.has(part) }
  }

  // It's the fern that's in that place, and nobody picks a stale tile or a blank one.
  claim if result is some(child) {
    (@is_looking_back or @is_up_to_date)
      and @tiles.get(index)?.fern == child.fern
      and @pictures.get(index) == child.fern
  }

  tile = try @tiles.get(index)
  if @pictures.get(index) != tile.fern { return none }
  (measured, fern) = (try @in_sight, studio.specimen.fern)
  if @is_looking_back { return measured.offer_again(index, fern, @range) }
  if @is_up_to_date { measured.offers(fern, crossing.mate_fern, @range).get(index) } else { none }
}

pub fn adopt(index: Int) {
  // A pick gives exactly what's on offer. Once its tile is drawn, it's refused only if the present
  // brood is out of date, or from the last brood, only for the range or a lock.
  claim before studio.set_offspring(fern) { offer_at(index)?.fern == fern }
  claim if old (@tiles.get(index) is some(tile)
      and @pictures.get(index) == tile.fern
      and if @is_looking_back {
        @range.low <= coverage(tile.fern) <= @range.high
          and keeps_locks(tile.fern, studio.specimen.fern)
      } else {
        @is_up_to_date
      }) {
    studio.set_offspring called
  }

  // Just the pick of a mutation replaces the last brood, with the one that it was picked from, and
  // only if that has all been drawn.
  claim if studio.set_offspring called
      and old (not crossing.has_mate and @in_sight?.was_drawn == true) {
    @last_brood == old @in_sight
  } else {
    @last_brood == old @last_brood
  }

  claim @last_brood == old @last_brood or @last_brood?.brood.mate is none

  child = offer_at(index) else return

  // The pick changes what's in sight, so this comes first.
  kept = brood_to_keep()
  studio.set_offspring(child.fern)
  @last_brood = kept

  // With the same seed, each generation would repeat the last one's changes.
  @seed = new_seed()
}

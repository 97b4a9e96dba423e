// The favorites, which are kept in the browser with the newest first.
import storage
import ../picture/specimen { Specimen }
import ./studio

live saved = storage.slot("favorites", List<Specimen>())

// Locks don't change how a fern looks, so they don't make it a different favorite.
live candidate = Specimen { ..studio.settled, fern: studio.settled.fern.unlocked() }

pub live favorites = @saved.value
pub live has_current = @favorites.has(@candidate)

pub fn toggle_current() {
  (specimen, was_kept) = (@candidate, @has_current)
  @saved.change(kept => {
    kept.retain(other => other != specimen)
    if not was_kept { kept.insert(0, specimen) }
  })
}

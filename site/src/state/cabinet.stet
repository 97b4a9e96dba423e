// The favorites, which are kept in the browser with the newest first.
import json { RawJson }
import storage
import widgets/toasts
import ../picture/specimen { Specimen }
import ./studio

const key = "favorites"

// This can't read a list that has any damage, and so it sets the text aside before it saves.
live saved = storage.slot(key, List<Specimen>())

// This reads the same text a favorite at a time, and is never saved.
live salvaged = storage.slot(key, List<Specimen>(), from_text: sound_favorites)

// Locks don't change how a fern looks, so they don't make it a different favorite.
live candidate = Specimen { ..studio.settled, fern: studio.settled.fern.unlocked() }

// After a failed save, the text is still unreadable, but the slot has the latest list.
pub live favorites = if @saved.is_unreadable and not @saved.has_failed {
  @salvaged.value
} else {
  @saved.value
}

pub live has_current = @favorites.has(@candidate)

task report_damage {
  run while @saved.is_unreadable

  toasts.show("A favorite couldn't be read, so it's been left out.", kind: :warning)
}

fn sound_favorites(text: Str) -> List<Specimen>? {
  entries = try json.try_decode<List<RawJson>>(text)
  entries.filter_map(entry => json.try_decode<Specimen>(entry.text()))
}

// A change to unreadable text would begin from an empty list, so the sound favorites are saved
// first. That text may have come while this tab was asleep.
fn mend() {
  @saved.read_again()
  @salvaged.read_again()
  if @saved.is_unreadable { @saved.set(@favorites) }
}

pub fn toggle_current() {
  (specimen, was_kept) = (@candidate, @has_current)
  mend()
  @saved.change(kept => {
    kept.retain(other => other != specimen)
    if not was_kept { kept.insert(0, specimen) }
  })
}

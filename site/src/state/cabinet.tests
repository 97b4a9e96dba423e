import json
import random
import test_tabs { css, wait }
import ../driving { favorite_names, open_page, unread_notice }
import ../rules/starters { Starter }

with test_tabs

// Each of these is a piece of a saved favorite, and something that spoils it in that place.
const damages: List<(Text, Text)> = [
  (`"a":`, `"a":9999,"z":`),
  (`"f":`, `"f":9999999999999999999999`),
  (`"d":`, `"d":0.`),
  (`"b":`, `"b":"x","y":`),
  (`"c":`, `"z":`),
  (`"e":`, `"e":1,"e":`),
  (`manganese`, `gold`),
  (`"parts":`, `"parts":[],"z":`),
  (`"fern":`, `"fern":null,"z":`),
  (`"parts":[`, `"parts":[{"frame":{"a":8000,"b":3000,"c":3000,"d":8000,"e":0,"f":0}},`),
]

fn spoiled_entries(specimen: Specimen) -> List<Text> {
  damages.map(((piece, damage)) => json.encode(specimen).replace(piece, damage))
    + ["null", "7", "[]"]
}

test "whatever is damaged, the sound favorites show and outlast the heart, and no text is lost" {
  set_time_limit(5m)
  tab = open_page()
  var rng = random.new(1), starters = Starter.all.map(starter => Specimen { fern: starter.fern() })
  frond = starters[0]
  for round, spoiled in spoiled_entries(frond) {
    rng.shuffle(edit starters)
    sound = if round == 0 { [frond] } else { starters[..rng.below(5)].list() }
    var entries = sound.map(specimen => json.encode(specimen))
    for _ in 0..=rng.below(2) { entries.insert(rng.below(entries.size + 1), spoiled) }
    text = "[{entries.join(",")}]"

    // The heart mustn't write over what another tab saved while this one wasn't listening.
    is_heard = round % 4 != 3
    tab.store(:local, "favorites", text, is_heard: is_heard)
    wait(10ms)
    if is_heard {
      expect favorite_names(tab) == sound.map(it => it.latin_name())
      expect tab.is_visible(unread_notice)
    }

    was_kept = tab.attribute("Favorite", "aria-pressed") == "true"
    tab.click("Favorite")
    others = sound.filter(other => other != frond)
    kept = if was_kept { others } else { [frond] + others }
    expect favorite_names(tab) == kept.map(it => it.latin_name())
    expect tab.stored(:local, "favorites") == json.encode(kept)

    // Each text after the first is set aside under a numbered key.
    set_aside = tab.stored_keys(:local).filter(name => name.starts_with("favorites.unread"))
    expect set_aside.any(name => tab.stored(:local, name) == text)
    wait(6s)
    expect not tab.is_visible(unread_notice)
  }
}

test "if there's no room to set damaged text aside, it isn't written over" {
  set_time_limit(120s)
  tab = open_page()
  text = "[null,{json.encode(Specimen { fern: Starter.moss.fern() })}]"
  tab.store(:local, "favorites", text)
  tab.set_storage_full(true)
  tab.click("Favorite")
  expect tab.stored(:local, "favorites") == text
  expect tab.count(css(".favorite")) == 2

  tab.set_storage_full(false)
  tab.click("Frost")
  tab.click("Favorite")
  tab.reload()
  expect tab.count(css(".favorite")) == 3 and tab.stored(:local, "favorites.unread") == text
}

// The ferns that can be put together from the frames of a fern and its mate.
import ./fern { Fern, Part }
import ./frame { Frame }
import ./pairing { Pair, pairs_of }

// A place for each of the fern's frames, and then for each of the mate's. Some are left empty.
pub type Recipe = List<Part?>

// Every possible hybrid, once each.
pub fn hybrids_of(fern: Fern, mate: Fern) -> List<Fern> {
  var hybrids = List<Fern>()
  for recipe in recipes(choices(fern, mate)) {
    child = Fern { parts: recipe.filter_map(place => place) }
    if are_alike(child, fern) or are_alike(child, mate) { continue }
    if not hybrids.any(other => are_alike(child, other)) { hybrids.push(child) }
  }

  hybrids
}

// The numbers, counting from 1, of a hybrid's frames that only the mate has.
pub fn numbers_from_mate(hybrid: Fern, parent: Fern) -> List<Int> {
  List
    .filled_by(hybrid.parts.size, index => index + 1)
    .filter(number => not parent.frames().has(hybrid.parts[number - 1].frame))
}

// What may go in each place of a recipe, beginning with what the fern itself has there.
fn choices(fern: Fern, mate: Fern) -> List<List<Part?>> {
  pairs = pairs_of(fern, mate)
  List.filled_by(fern.parts.size, mine => choices_for_mine(mine, fern, mate, pairs))
    + List.filled_by(mate.parts.size, mates => choices_for_mates(mates, mate, pairs))
}

fn choices_for_mine(mine: Int, fern: Fern, mate: Fern, pairs: [Pair]) -> List<Part?> {
  part = fern.parts[mine]
  if part.is_locked { return [part] }
  pair = pairs.first_where(pair => pair.mine == mine) else return [part, none]
  [part, Part { frame: mate.parts[pair.mates].frame }]
}

// A frame that has a partner can only take that partner's place.
fn choices_for_mates(mates: Int, mate: Fern, pairs: [Pair]) -> List<Part?> {
  if pairs.any(pair => pair.mates == mates) { return [none] }
  [none, Part { frame: mate.parts[mates].frame }]
}

// Every way to make one choice for each place.
fn recipes(choices: [List<Part?>]) -> List<Recipe> {
  last = choices.last() else return [[]]
  recipes(choices[..choices.size - 1]).flat_map(start => last.map(choice => start + [choice]))
}

// Whether they have the same frames, in any order and whatever their locks.
fn are_alike(one: Fern, other: Fern) -> Bool {
  one.parts.size == other.parts.size
    and one.parts.all(part => copies_in(one, part.frame) == copies_in(other, part.frame))
}

fn copies_in(fern: Fern, frame: Frame) -> Int { fern.parts.count(part => part.frame == frame) }

// The ferns that can be put together from the frames of a fern and its mate.
import ./fern { Fern, Part }
import ./frame { Frame }
import ./pairing { Pair, pairs_of }

part proofs/hybrid

// A place for each of the fern's frames, and then for each of the mate's. Some are left empty.
pub type Recipe = List<Part?>

// Every possible hybrid, once each.
pub fn hybrids_of(fern: Fern, mate: Fern) -> List<Fern> {
  spec pairs = pairs_of(fern, mate)
  claim every child in result {
    any recipe: Recipe {
      is_recipe(recipe, fern, mate, pairs) and child.parts == parts_in(recipe)
    }
  }

  // A recipe is left out only if it gives the frames of a parent, or of a hybrid that's listed.
  claim every recipe: Recipe {
    if is_recipe(recipe, fern, mate, pairs) {
      is_accounted_for(parts_in(recipe), result, fern, mate)
    }
  }

  claim every i, child in result {
    not have_same_frames(child.parts, fern.parts)
      and not have_same_frames(child.parts, mate.parts)
      and every j in 0..i { not have_same_frames(child.parts, result[j].parts) }
  }

  claim every child in result { descends(child.parts, fern, mate) }

  var hybrids = List<Fern>()
  all = recipes(choices(fern, mate))
  for done, recipe in all {
    invariant every i in 0..done { is_accounted_for(parts_in(all[i]), hybrids, fern, mate) }

    proof a_recipe_descends(recipe, fern, mate, pairs)
    child = Fern { parts: recipe.filter_map(place => place) }
    if are_alike(child, fern) or are_alike(child, mate) { continue }
    if not hybrids.any(other => are_alike(child, other)) { hybrids.push(child) }
  }

  hybrids
}

// One frame is taken from each pair, a spare one is taken or left, and a locked one is always
// taken.
pub spec fn is_recipe(recipe: [Part?], fern: Fern, mate: Fern, pairs: [Pair]) -> Bool {
  recipe.size == fern.parts.size + mate.parts.size
    and (every mine, part in fern.parts {
      recipe[mine] == part or (not part.is_locked and is_stand_in(recipe[mine], mine, mate, pairs))
    })
    and every mates, part in mate.parts {
      recipe[fern.parts.size + mates] is none
        or (recipe[fern.parts.size + mates] == Part { frame: part.frame }
          and every pair in pairs { pair.mates != mates })
    }
}

// A frame's partner stands in for it, and nothing does for a spare.
pub spec fn is_stand_in(place: Part?, mine: Int, mate: Fern, pairs: [Pair]) -> Bool {
  if place is some(part) {
    any pair in pairs {
      pair.mine == mine and part == Part { frame: mate.parts[pair.mates].frame }
    }
  } else {
    every pair in pairs { pair.mine != mine }
  }
}

pub spec fn parts_in(recipe: [Part?]) -> [Part] { recipe.filter_map(place => place) }

pub spec fn have_same_frames(one: [Part], other: [Part]) -> Bool {
  every frame: Frame {
    one.count(part => part.frame == frame) == other.count(part => part.frame == frame)
  }
}

pub spec fn is_accounted_for(parts: [Part], hybrids: [Fern], fern: Fern, mate: Fern) -> Bool {
  have_same_frames(parts, fern.parts)
    or have_same_frames(parts, mate.parts)
    or any hybrid in hybrids { have_same_frames(parts, hybrid.parts) }
}

// No locked frame is lost. Every frame is the fern's own, or else it's the mate's and isn't locked.
pub spec fn descends(parts: [Part], fern: Fern, mate: Fern) -> Bool {
  parts.filter(part => part.is_locked) == fern.parts.filter(part => part.is_locked)
    and every part in parts {
      fern.parts.has(part) or any other in mate.parts { part == Part { frame: other.frame } }
    }
}

// The numbers, counting from 1, of a hybrid's frames that only the mate has.
pub fn numbers_from_mate(hybrid: Fern, parent: Fern) -> List<Int> {
  List
    .filled_by(hybrid.parts.size, index => index + 1)
    .filter(number => not parent.frames().has(hybrid.parts[number - 1].frame))
}

// What may go in each place of a recipe, beginning with what the fern itself has there.
fn choices(fern: Fern, mate: Fern) -> List<List<Part?>> {
  claim every recipe: Recipe {
    follows(recipe, result) == is_recipe(recipe, fern, mate, pairs_of(fern, mate))
  }

  pairs = pairs_of(fern, mate)
  List.filled_by(fern.parts.size, mine => choices_for_mine(mine, fern, mate, pairs))
    + List.filled_by(mate.parts.size, mates => choices_for_mates(mates, mate, pairs))
}

fn choices_for_mine(mine: Int, fern: Fern, mate: Fern, pairs: [Pair]) -> List<Part?> {
  part = fern.parts[mine]
  if part.is_locked { return [part] }
  pair = pairs.first_where(pair => pair.mine == mine) else return [part, none]
  [part, Part { frame: mate.parts[pair.mates].frame }]
}

// A frame that has a partner can only take that partner's place.
fn choices_for_mates(mates: Int, mate: Fern, pairs: [Pair]) -> List<Part?> {
  if pairs.any(pair => pair.mates == mates) { return [none] }
  [none, Part { frame: mate.parts[mates].frame }]
}

// Every way to make one choice for each place.
fn recipes(choices: [List<Part?>]) -> List<Recipe> {
  claim every recipe in result { follows(recipe, choices) }
  claim every recipe: Recipe {
    if follows(recipe, choices) { result.has(recipe) }
  }

  last = choices.last() else return [[]]
  starts = recipes(choices[..choices.size - 1])
  all = starts.flat_map(start => last.map(choice => start + [choice]))
  prove every recipe: Recipe {
    if follows(recipe, choices) { all.has(recipe) }
  } by {
    spec start = recipe[..recipe.size - 1]
    prove starts.has(start)
    prove last.has(recipe[recipe.size - 1])
  }

  all
}

spec fn follows(recipe: [Part?], choices: [List<Part?>]) -> Bool {
  recipe.size == choices.size and every i, place in recipe { choices[i].has(place) }
}

// Whether they have the same frames, in any order and whatever their locks.
fn are_alike(one: Fern, other: Fern) -> Bool {
  claim result == have_same_frames(one.parts, other.parts)

  one.parts.all(part => copies_in(one, part.frame) == copies_in(other, part.frame))
    and other.parts.all(part => copies_in(one, part.frame) == copies_in(other, part.frame))
}

fn copies_in(fern: Fern, frame: Frame) -> Int { fern.parts.count(part => part.frame == frame) }

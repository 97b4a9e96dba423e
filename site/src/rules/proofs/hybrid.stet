// Why a recipe keeps the locked frames, in their order, and locks no others.
part of hybrid

proof fn a_recipe_descends(recipe: [Part?], fern: Fern, mate: Fern, pairs: [Pair]) {
  require is_recipe(recipe, fern, mate, pairs)
  require every pair in pairs { pair.mates < mate.parts.size }
  claim descends(parts_in(recipe), fern, mate)

  keeps_the_locks(recipe, fern.parts)
}

proof fn keeps_the_locks(recipe: [Part?], parts: [Part]) {
  require parts.size <= recipe.size
  require every i, part in parts {
    if part.is_locked { recipe[i] == part }
  }

  require every i, place in recipe {
    if place is some(part) and part.is_locked { parts.get(i) == part }
  }

  claim parts_in(recipe).filter(part => part.is_locked) == parts.filter(part => part.is_locked)

  if recipe.size > 0 {
    keeps_the_locks(recipe[..recipe.size - 1], parts[..min(parts.size, recipe.size - 1)])
  }
}

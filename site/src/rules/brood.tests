import ./judged { dust, fern_of, open_spiral, ragged_blot, slanted_bar, smudge, twig, upright_bar }
import ./starters { Starter }

test "every starter is in the usual range, and has a full brood of different offspring" {
  parent = each(Starter.all).fern()
  expect usual_range.has(coverage(parent))
  brood = breed(parent, usual_range, :bold, 1)
  expect Set.of(brood.offspring.map(child => child.fern)).size == 9
}

test "a smudge, a ragged blot and a solid bar are above the usual range" {
  expect coverage(fern_of(each(smudge, ragged_blot, upright_bar, slanted_bar))) > usual_range.high
}

test "dust is below the usual range, but an open spiral and a twig are in it" {
  expect coverage(fern_of(dust)) < usual_range.low
  expect usual_range.has(coverage(fern_of(each(open_spiral, twig))))
}

test "a range includes both of its ends" {
  brood = breed(Starter.frond.fern(), Range { low: 28, high: 28 }, :gentle, 1)
  expect not brood.offspring.is_empty() and brood.offspring.all(child => coverage(child.fern) == 28)
}

test "a range that no mutation reaches gets no offspring" {
  brood = breed(Starter.frond.fern(), Range { low: 95, high: 100 }, :gentle, 1)
  expect brood.offspring.is_empty() and brood.tried.size == 300
}

test "a fern with every frame locked has no mutations" {
  var parent = Starter.frond.fern()
  for i in 0..4 { parent.parts[i].is_locked = true }
  expect breed(parent, usual_range, :wild, 1).tried.is_empty()
}

test "a brood offers nothing once a lock or the range has changed" {
  var parent = Starter.frond.fern()
  brood = breed(parent, usual_range, :bold, 1)
  expect brood.offers(parent, usual_range).size == 9
  expect brood.offers(parent, Range { low: 30, high: 35 }).is_empty()
  parent.parts[0].is_locked = true
  expect brood.offers(parent, usual_range).is_empty()
}

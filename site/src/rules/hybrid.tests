import random
import ./samples { scattered_copies }
import ./starters { Starter }

fn locking(starter: Starter, numbers: [Int]) -> Fern {
  var fern = starter.fern()
  for number in numbers { fern.parts[number - 1].is_locked = true }
  fern
}

test "each lock halves the ways to cross, and the parents aren't counted" {
  (frond, crozier) = (Starter.frond.fern(), Starter.crozier.fern())
  expect hybrids_of(frond, crozier).size == 14
  expect hybrids_of(locking(:frond, [1]), crozier).size == 7
  expect hybrids_of(frond, Starter.dendrite.fern()).size == 30
  expect hybrids_of(frond, frond).is_empty()
  expect hybrids_of(frond, Fern { parts: frond.parts.reversed() }).is_empty()
}

test "the mate's spare frame comes last, and isn't locked even if it was in the mate" {
  fern = locking(:frond, [1, 2, 3, 4])
  expect hybrids_of(fern, locking(:dendrite, [1, 2, 3, 4, 5]))
    == [Fern { parts: fern.parts + [Starter.dendrite.fern().parts[1]] }]
}

test "my spare frame can be left out, unless it's locked" {
  (fern, crozier) = (locking(:dendrite, [1, 3, 4, 5]), Starter.crozier.fern())
  expect hybrids_of(fern, crozier) == [Fern { parts: [0, 2, 3, 4].map(index => fern.parts[index]) }]
  expect hybrids_of(locking(:dendrite, [1, 2, 3, 4, 5]), crozier).is_empty()
}

test "two ferns of eight frames that all differ have 254 hybrids, as do two frames and eight" {
  mate = scattered_copies(8, 0.4, 1)
  expect hybrids_of(scattered_copies(each(2, 8), 0.5, 2), mate).size == 254
}

test "the frames that only the mate has are numbered as they are in the hybrid" {
  (parent, mate) = (locking(:dendrite, [3]), Starter.crozier.fern())
  parts = [mate.parts[0], parent.parts[2], mate.parts[1], parent.parts[0]]
  expect numbers_from_mate(Fern { parts }, parent) == [1, 3]
  expect numbers_from_mate(parent.unlocked(), parent).is_empty()
}

// The rest of this file is a slow model, written from the rules in README.md.

fn model_partners(fern: Fern, mate: Fern) -> List<Int?> {
  var ranked = List<(Int, Int, Int)>()
  for i, one in fern.frames() {
    for j, other in mate.frames() {
      ranked.push(([1, 3, 4, 5].sum(k => (one.numbers()[k] - other.numbers()[k]).pow(2)), i, j))
    }
  }

  var partners: List<Int?> = List.filled(fern.parts.size, none)
  for (_, i, j) in ranked.sorted() {
    if partners[i] is none and not partners.has(j) { partners[i] = j }
  }

  partners
}

fn unordered(parts: [Part]) -> List<Text> {
  parts.map(part => part.frame.numbers().map(number => "{number}").join(".")).sorted()
}

// Each bit of `way`, from the highest, says whether to depart from the fern at the next frame.
fn model_hybrids(fern: Fern, mate: Fern) -> List<Fern> {
  partners = model_partners(fern, mate)
  var hybrids = List<Fern>(), seen = [unordered(fern.parts), unordered(mate.parts)].list()
  for way in 0..256 {
    var parts = List<Part>(), bit = 256
    for i, part in fern.parts {
      bit /= 2
      if part.is_locked or (way & bit) == 0 {
        parts.push(part)
      } else if partners[i] is some(j) {
        parts.push(Part { frame: mate.parts[j].frame })
      }
    }

    for j, frame in mate.frames() {
      if partners.has(j) { continue }
      bit /= 2
      if (way & bit) != 0 { parts.push(Part { frame }) }
    }

    if not seen.has(unordered(parts)) { hybrids.push(Fern { parts }) }
    seen.push(unordered(parts))
  }

  hybrids
}

// There are just twelve such frames, so twins, mirror images and ties are common.
fn crowded_fern(edit rng: random.Rng) -> Fern {
  parts = List.filled_by(rng.between(2, 8), _ => Part {
    frame: Frame {
      a: if rng.chance(0.5) { 5000 } else { -5000 },
      b: 0,
      c: 0,
      d: 5000,
      e: rng.below(2),
      f: rng.below(3),
    },
    is_locked: rng.chance(0.2),
  })

  Fern { parts }
}

test "the hybrids of any two ferns are the model's" (fern: Fern, mate: Fern) {
  expect hybrids_of(fern, mate) == model_hybrids(fern, mate)
}

test "the hybrids of ferns that share and repeat their frames are the model's" (seed: Int) {
  var rng = random.new(seed)
  (fern, mate) = (crowded_fern(edit rng), crowded_fern(edit rng))
  expect hybrids_of(fern, mate) == model_hybrids(fern, mate)
}

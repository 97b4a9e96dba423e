// Breeds many mutations, and offers some of those that are neither dust nor blobs.
import random
import ./coverage { Percent, coverage }
import ./fern { Fern }
import ./mutation { Wildness, inherits, mutate }

pub const brood_size = 9

// It tries more than it needs, to show how the coverage is spread, and gives up on a hopeless
// range.
const fewest_tries = 48
const most_tries = 300

pub data Range { low: Percent, high: Percent }

// The starters read from about 25% to 75%. Clumped dust reaches 16%, and a smudge reads over 90%.
pub const usual_range = Range { low: 20, high: 80 }

pub data Offspring { fern: Fern, coverage: Percent }

// `tried` has the coverage of every mutation that was measured, whether or not it's offered.
pub data Brood { parent: Fern, range: Range, offspring: List<Offspring>, tried: List<Percent> }
  where every child in offspring { inherits(child.fern, parent) and range.has(child.coverage) }

// A brood whose percents are known to be its offspring's own. Only plain data can come out of Wasm,
// and a `where` on Brood would measure each fern again, so this is what the page keeps.
pub type MeasuredBrood { pub readonly brood: Brood }
  claim every child in @brood.offspring { child.coverage == coverage(child.fern) }

pub fn MeasuredBrood.new(take brood: Brood) -> MeasuredBrood {
  proved require every child in brood.offspring { child.coverage == coverage(child.fern) }
  claim result.brood == old brood

  MeasuredBrood { brood }
}

pub fn Range.has(self, percent: Percent) -> Bool { @low <= percent <= @high }

pub fn breed(parent: Fern, range: Range, wildness: Wildness, seed: Int) -> Brood {
  claim result.parent == parent and result.range == range
  claim every child in result.offspring { child.coverage == coverage(child.fern) }
  claim every child in result.offspring { child.fern != parent }

  // No place is left empty while a mutation that was in range goes unoffered.
  claim result.offspring.size
    == min(brood_size, result.tried.count(it => range.low <= it <= range.high))

  var rng = random.new(seed)
  var offspring = List<Offspring>(), tried = List<Percent>()
  for _ in 0..most_tries {
    if offspring.size == brood_size and tried.size >= fewest_tries { break }
    fern = mutate(parent, wildness, edit rng)
    if fern == parent { continue }

    measured = coverage(fern)
    tried.push(measured)
    if range.has(measured) and offspring.size < brood_size {
      offspring.push(Offspring { fern, coverage: measured })
    }
  }

  Brood { parent, range, offspring, tried }
}

// Breeding takes a moment, and the fern, its locks or the range may have changed meanwhile.
pub fn Brood.is_for(self, fern: Fern, range: Range) -> Bool { @parent == fern and @range == range }

// What may be chosen by someone who now has this fern and this range.
pub fn MeasuredBrood.offers(self, fern: Fern, range: Range) -> List<Offspring> {
  claim if @brood.is_for(fern, range) { result == @brood.offspring }
  claim every child in result { range.low <= child.coverage <= range.high }

  // Nobody is offered a fern that measures outside their range, whatever its label says.
  claim every child in result { range.low <= coverage(child.fern) <= range.high }

  // Nobody loses a frame that they've locked.
  claim every child in result {
    every i in 0..fern.parts.size {
      if fern.parts[i].is_locked { child.fern.parts.get(i) == fern.parts[i] }
    }
  }

  if @brood.is_for(fern, range) { @brood.offspring } else { [] }
}

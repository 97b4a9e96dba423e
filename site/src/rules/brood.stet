// Breeds many mutations, and offers some of those that are neither dust nor blobs.
import random
import ./coverage { Percent, coverage }
import ./fern { Fern }
import ./mutation { Wildness, inherits, mutate }

pub const brood_size = 9

// It tries more than it needs, to show how the coverage is spread, and gives up on a hopeless
// range.
const fewest_tries = 48
const most_tries = 300

pub data Range { low: Percent, high: Percent }

// The starters read from about 25% to 75%. Clumped dust reaches 16%, and a smudge reads over 90%.
pub const usual_range = Range { low: 20, high: 80 }

pub data Offspring { fern: Fern, coverage: Percent }

// `tried` has the coverage of every mutation that was measured, whether or not it's offered.
pub data Brood { parent: Fern, range: Range, offspring: List<Offspring>, tried: List<Percent> }
  where every child in offspring { inherits(child.fern, parent) and range.has(child.coverage) }

// A brood whose percents are known to be its offspring's own. Only plain data can come out of Wasm,
// and a `where` on Brood would measure each fern again, so this is what the page keeps.
pub type MeasuredBrood { pub readonly brood: Brood }
  claim every child in @brood.offspring { child.coverage == coverage(child.fern) }

pub fn MeasuredBrood.new(take brood: Brood) -> MeasuredBrood {
  proved require every child in brood.offspring { child.coverage == coverage(child.fern) }
  claim result.brood == old brood

  MeasuredBrood { brood }
}

pub fn Range.has(self, percent: Percent) -> Bool { @low <= percent <= @high }

pub fn breed(parent: Fern, range: Range, wildness: Wildness, seed: Int) -> Brood {
  claim result.parent == parent and result.range == range
  claim every child in result.offspring { child.coverage == coverage(child.fern) }
  claim every child in result.offspring { child.fern != parent }

  // Every mutation is measured, unless it's just its parent, and the first in range are offered.
  claim before mutate(from, how_wild) { from == parent and how_wild == wildness }
  claim result.tried == new_ferns(parent).map(coverage)
  claim result.offspring.map(child => child.fern) == first_nine(new_ferns(parent), range)

  // It gives up on a full brood only after 300 tries.
  claim mutate.calls.size <= 300
  claim mutate.calls.size == 300 or (result.offspring.size == 9 and result.tried.size >= 48)

  // No place is left empty while a mutation that was in range goes unoffered.
  claim result.offspring.size
    == min(brood_size, result.tried.count(it => range.low <= it <= range.high))

  var rng = random.new(seed)
  var offspring = List<Offspring>(), tried = List<Percent>()
  for tries in 0..most_tries {
    invariant mutate.calls.size == tries
    invariant tried == new_ferns(parent).map(coverage)
    invariant offspring.map(child => child.fern) == first_nine(new_ferns(parent), range)

    if offspring.size == brood_size and tried.size >= fewest_tries { break }
    fern = mutate(parent, wildness, edit rng)
    if fern == parent { continue }

    measured = coverage(fern)
    tried.push(measured)
    if range.has(measured) and offspring.size < brood_size {
      offspring.push(Offspring { fern, coverage: measured })
    }
  }

  Brood { parent, range, offspring, tried }
}

// The mutations that have been made so far, and that differ from their parent.
pub spec fn new_ferns(parent: Fern) -> [Fern] {
  mutate.calls.map(call => call.result else parent).filter(fern => fern != parent)
}

pub spec fn first_nine(ferns: [Fern], range: Range) -> [Fern] {
  in_range = ferns.filter(fern => range.low <= coverage(fern) <= range.high)
  in_range[..min(in_range.size, 9)]
}

// Breeding takes a moment, and the fern, its locks or the range may have changed meanwhile.
pub fn Brood.is_for(self, fern: Fern, range: Range) -> Bool { @parent == fern and @range == range }

// What may be chosen by someone who now has this fern and this range.
pub fn MeasuredBrood.offers(self, fern: Fern, range: Range) -> List<Offspring> {
  claim if @brood.is_for(fern, range) { result == @brood.offspring }
  claim every child in result { range.low <= child.coverage <= range.high }

  // Nobody is offered a fern that measures outside their range, whatever its label says.
  claim every child in result { range.low <= coverage(child.fern) <= range.high }

  // Nobody loses a frame that they've locked.
  claim every child in result {
    every i in 0..fern.parts.size {
      if fern.parts[i].is_locked { child.fern.parts.get(i) == fern.parts[i] }
    }
  }

  if @brood.is_for(fern, range) { @brood.offspring } else { [] }
}

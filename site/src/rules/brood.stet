// Breeds many mutations or hybrids, and offers some of those that are neither dust nor blobs.
import random
import ./coverage { Percent, coverage }
import ./fern { Fern }
import ./hybrid { descends, hybrids_of, numbers_from_mate }
import ./mutation { Wildness, inherits, keeps_locks, mutate }

part proofs/brood

pub const brood_size = 9

// It tries more than it needs, to show how the coverage is spread, and gives up on a hopeless
// range.
const fewest_tries = 48
const most_tries = 300

pub data Range { low: Percent, high: Percent }

// The starters read from about 25% to 75%, and a smudge reads over 90%. Scattered dust is below
// this range, but dust in tight clumps can read as a fern does, so no range keeps all of it out.
pub const usual_range = Range { low: 20, high: 80 }

pub data Offspring { fern: Fern, coverage: Percent }

pub table Kind | label: Str {
  mutation     | "Mutation"
  hybrid       | "Hybrid"
}

// The offspring are hybrids if there's a mate, and otherwise mutations. `tried` has the coverage of
// every fern that was measured, whether or not it's offered.
pub data Brood {
  parent: Fern,
  mate: Fern? = none,
  range: Range,
  offspring: List<Offspring>,
  tried: List<Percent>,
}
  where every child in offspring {
    (mate is not none or inherits(child.fern, parent)) and range.has(child.coverage)
  }

// A brood whose percents are known to be its offspring's own. Only plain data can come out of Wasm,
// and a `where` on Brood would measure each fern again, so this is what the page keeps. Nine at
// a time are on the tiles, from the one at `start`, and it notes when those have all been drawn.
pub type MeasuredBrood {
  pub readonly brood: Brood,
  pub readonly start: Size = 0,
  pub readonly was_drawn: Bool = false,
}
  claim every child in @brood.offspring { child.coverage == coverage(child.fern) }
  claim has_its_hybrids(@brood)
  claim @start % brood_size == 0 and (@start == 0 or @start < @brood.offspring.size)

pub fn MeasuredBrood.new(take brood: Brood) -> MeasuredBrood {
  proved require every child in brood.offspring { child.coverage == coverage(child.fern) }
  proved require has_its_hybrids(brood)
  claim result.brood == old brood and result.start == 0 and not result.was_drawn

  MeasuredBrood { brood }
}

pub fn Range.has(self, percent: Percent) -> Bool { @low <= percent <= @high }

pub fn breed(parent: Fern, range: Range, wildness: Wildness, seed: Int) -> Brood {
  claim result.parent == parent and result.mate is none and result.range == range
  claim every child in result.offspring { child.coverage == coverage(child.fern) }
  claim every child in result.offspring { child.fern != parent }

  // Every mutation is measured, unless it's just its parent, and the first in range are offered.
  claim before mutate(from, how_wild) { from == parent and how_wild == wildness }
  claim result.tried == new_ferns(parent).map(coverage)
  claim result.offspring.map(child => child.fern) == first_nine(new_ferns(parent), range)

  // It gives up on a full brood only after 300 tries.
  claim mutate.calls.size <= 300
  claim mutate.calls.size == 300 or (result.offspring.size == 9 and result.tried.size >= 48)

  // No place is left empty while a mutation that was in range goes unoffered.
  claim result.offspring.size
    == min(brood_size, result.tried.count(it => range.low <= it <= range.high))

  var rng = random.new(seed)
  var offspring = List<Offspring>(), tried = List<Percent>()
  for tries in 0..most_tries {
    invariant mutate.calls.size == tries
    invariant tried == new_ferns(parent).map(coverage)
    invariant offspring.map(child => child.fern) == first_nine(new_ferns(parent), range)

    if offspring.size == brood_size and tried.size >= fewest_tries { break }
    fern = mutate(parent, wildness, edit rng)
    if fern == parent { continue }

    measured = coverage(fern)
    tried.push(measured)
    if range.has(measured) and offspring.size < brood_size {
      offspring.push(Offspring { fern, coverage: measured })
    }
  }

  Brood { parent, range, offspring, tried }
}

// The mutations that have been made so far, and that differ from their parent.
pub spec fn new_ferns(parent: Fern) -> [Fern] {
  mutate.calls.map(call => call.result else parent).filter(fern => fern != parent)
}

pub spec fn first_nine(ferns: [Fern], range: Range) -> [Fern] {
  in_range = ferns.filter(fern => range.low <= coverage(fern) <= range.high)
  in_range[..min(in_range.size, 9)]
}

pub fn cross(parent: Fern, mate: Fern, range: Range, seed: Int) -> Brood {
  claim result.parent == parent and result.mate == mate and result.range == range
  claim every child in result.offspring { child.coverage == coverage(child.fern) }
  claim result.tried == hybrids_of(parent, mate).map(coverage)
  claim has_its_hybrids(result)

  hybrids = hybrids_of(parent, mate)
  var offspring = List<Offspring>(), tried = List<Percent>()
  for done, fern in hybrids {
    invariant offspring.map(child => child.fern) == those_in_range(hybrids[..done], range)

    measured = coverage(fern)
    tried.push(measured)
    if range.has(measured) { offspring.push(Offspring { fern, coverage: measured }) }
  }

  spec unshuffled = offspring
  var rng = random.new(seed)
  rng.shuffle(edit offspring)
  proof permutation_map(offspring, unshuffled, child => child.fern)
  Brood { parent, mate, range, offspring, tried }
}

// A cross's offspring are all the hybrids that measure in its range, once each.
pub spec fn has_its_hybrids(brood: Brood) -> Bool {
  mate = brood.mate else return true
  in_range = those_in_range(hybrids_of(brood.parent, mate), brood.range)
  is_permutation(brood.offspring.map(child => child.fern), in_range)
}

pub spec fn those_in_range(ferns: [Fern], range: Range) -> [Fern] {
  ferns.filter(fern => range.low <= coverage(fern) <= range.high)
}

pub fn Brood.kind(self) -> Kind {
  if @mate is none { :mutation } else { :hybrid }
}

// The numbers of an offspring's frames that only the mate has.
pub fn Brood.marks_of(self, child: Offspring) -> List<Int> {
  if @kind() == :hybrid { numbers_from_mate(child.fern, @parent) } else { [] }
}

// Breeding takes a moment, and the fern, its locks, the mate or the range may have changed
// meanwhile.
pub fn Brood.is_for(self, fern: Fern, mate: Fern?, range: Range) -> Bool {
  @parent == fern and @mate == mate and @range == range
}

pub fn MeasuredBrood.tiles(self) -> List<Offspring> {
  claim result == @brood.offspring[@start..min(@start + 9, @brood.offspring.size)]
  claim if @brood.offspring.size <= 9 { result == @brood.offspring }

  @brood.offspring[@start..].first_items(brood_size).list()
}

// `pictures` has the fern that's drawn on each tile, by its place.
pub fn MeasuredBrood.note_pictures(edit self, pictures: Map<Int, Fern>) {
  claim @brood == old @brood and @start == old @start
  claim @was_drawn
    == (old @was_drawn or every i, child in @tiles() { pictures.get(i) == child.fern })

  for i, child in @tiles() {
    if pictures.get(i) != child.fern { return }
  }

  @was_drawn = true
}

pub fn MeasuredBrood.has_others(self) -> Bool { @brood.offspring.size > brood_size }

// Goes on to the next nine or the rest, and starts over once all have had their turn.
pub fn MeasuredBrood.show_next(edit self) {
  claim @brood == old @brood and @start == start_after(1, old @start, @brood.offspring.size)
  claim not @was_drawn

  @start = if @start + brood_size < @brood.offspring.size { @start + brood_size } else { 0 }
  @was_drawn = false
}

pub spec fn start_after(presses: Int, start: Int, size: Int) -> Int {
  if presses <= 0 { return start }
  start_after(presses - 1, if start + 9 < size { start + 9 } else { 0 }, size)
}

// Whichever nine are in sight, one round of Breed again shows each of the offspring.
pub proof fn every_one_gets_its_turn(measured: MeasuredBrood, index: Int) {
  spec size = measured.brood.offspring.size

  require 0 <= index < measured.brood.offspring.size

  claim any presses in 0..size.ceil_div(9) {
    0 <= index - start_after(presses, measured.start, size) < 9
  }

  spec (from, to, count) = (measured.start / 9, index / 9, size.ceil_div(9))
  spec presses = if from <= to { to - from } else { count - from + to }
  goes_round(presses, from, size)
}

// What may be chosen by someone who now has this fern, this mate and this range.
pub fn MeasuredBrood.offers(self, fern: Fern, mate: Fern?, range: Range) -> List<Offspring> {
  claim if @brood.is_for(fern, mate, range) { result == @tiles() }
  claim every child in result { range.low <= child.coverage <= range.high }

  // Nobody is offered a fern that measures outside their range, whatever its label says.
  claim every child in result { range.low <= coverage(child.fern) <= range.high }

  // Nobody is offered the hybrid of a fern or a mate that they no longer have.
  claim if mate is some(other) {
    every child in result {
      hybrids_of(fern, other).has(child.fern) and descends(child.fern.parts, fern, other)
    }
  }

  // Nobody loses a frame that they've locked, and in a mutation it keeps its place too.
  claim every child in result {
    every i in 0..fern.parts.size {
      if fern.parts[i].is_locked {
        child.fern.parts.has(fern.parts[i])
          and (mate is not none or child.fern.parts.get(i) == fern.parts[i])
      }
    }
  }

  if @brood.is_for(fern, mate, range) { @tiles() } else { [] }
}

pub type Obstacle = range | lock

// An earlier brood was bred for another fern, so each of its own has to pass the range and the
// locks as they are now.
pub fn Offspring.obstacles(self, fern: Fern, range: Range) -> List<Obstacle> {
  var found = List<Obstacle>()
  if not range.has(@coverage) { found.push(:range) }
  if not keeps_locks(@fern, fern) { found.push(:lock) }
  found
}

pub fn MeasuredBrood.offer_again(self, index: Int, fern: Fern, range: Range) -> Offspring? {
  claim result is none or result == @tiles().get(index)
  claim if @tiles().get(index) is some(child) {
    (result is not none)
      == (range.low <= coverage(child.fern) <= range.high and every i, part in fern.parts {
        if part.is_locked { i < child.fern.parts.size and child.fern.parts[i] == part }
      })
  }

  child = try @tiles().get(index)
  if child.obstacles(fern, range).is_empty() { child } else { none }
}

import ./fern { Part }
import ./pose { flipped }
import ./starters { Starter }

// These count from 1, as the page does, and follow the first fern's order.
fn numbered(fern: Fern, mate: Fern) -> List<(Int, Int)> {
  pairs_of(fern, mate).map(pair => (pair.mine + 1, pair.mates + 1)).sorted()
}

fn at_heights(heights: [Int]) -> Fern {
  Fern { parts: heights.map(f => Part { frame: Frame { a: 5000, b: 0, c: 0, d: 5000, e: 0, f } }) }
}

test "Frond pairs with Crozier in order, and leaves Dendrite's second frame spare" {
  frond = Starter.frond.fern()
  expect numbered(frond, Starter.crozier.fern()) == [(1, 1), (2, 2), (3, 3), (4, 4)]
  expect numbered(frond, Starter.dendrite.fern()) == [(1, 1), (2, 4), (3, 3), (4, 5)]
}

test "the gap is the sum of the squared differences of the last two numbers in each formula" {
  one = Frame { a: 1000, b: 10, c: 2000, d: 20, e: 30, f: 40 }
  expect gap(one, Frame { a: 7, b: 11, c: 9, d: 10, e: 130, f: -960 }) == 1_010_101
}

test "the closest two pair first, even if that leaves the others far apart" {
  expect numbered(at_heights([0, 100]), at_heights([60, 170])) == [(1, 2), (2, 1)]
}

test "a tie goes to my lowest-numbered frame, and then the mate's" {
  expect numbered(at_heights([10, -10, 900]), at_heights([900, 0])) == [(1, 2), (3, 1)]
  expect numbered(at_heights([900, 0]), at_heights([10, -10, 900])) == [(1, 3), (2, 1)]
  expect numbered(at_heights([5, 5, 5]), at_heights([5, 5])) == [(1, 1), (2, 2)]
}

test "flips, locks and the mate's order don't change which frames pair" {
  (fern, mate) = (each(Starter.all).fern(), Starter.dendrite.fern())
  changed = Fern {
    parts: fern.parts.map(part => Part { frame: flipped(part.frame), is_locked: true }),
  }

  expect numbered(changed, Fern { parts: mate.parts.reversed() })
    == numbered(fern, mate).map(((mine, mates)) => (mine, 6 - mates))
}

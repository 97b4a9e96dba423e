// Pairs the frames of a fern with the most alike of its mate's.
import ./fern { Fern }
import ./frame { Frame }

// Each of these is the index of a frame in its own fern.
pub data Pair { mine: Size, mates: Size }

// This leaves out a and c, so flipping a frame doesn't change its partner.
fn gap(one: Frame, other: Frame) -> Int {
  (b, d, e, f) = (one.b - other.b, one.d - other.d, one.e - other.e, one.f - other.f)
  b * b + d * d + e * e + f * f
}

// The pair with the lower rank is made first.
fn Pair.rank(self, fern: Fern, mate: Fern) -> (Int, Int, Int) {
  (gap(fern.parts[@mine].frame, mate.parts[@mates].frame), @mine, @mates)
}

fn Pair.shares_a_frame(self, other: Pair) -> Bool { @mine == other.mine or @mates == other.mates }

pub fn pairs_of(fern: Fern, mate: Fern) -> List<Pair> {
  claim every pair in result { pair.mine < fern.parts.size and pair.mates < mate.parts.size }

  // No frame is in two pairs.
  claim every one in result {
    every other in result {
      one == other or (one.mine != other.mine and one.mates != other.mates)
    }
  }

  // Two frames go unpaired only if one of them is in a pair that comes first. So the closest are
  // paired, and only one of the ferns can have spares.
  claim every mine in 0..fern.parts.size {
    every mates in 0..mate.parts.size { is_settled(Pair { mine, mates }, result, fern, mate) }
  }

  var open = possible_pairs(fern, mate), pairs = List<Pair>()
  while open.min_by(pair => pair.rank(fern, mate)) is some(closest) {
    invariant every pair in open {
      every made in pairs { not pair.shares_a_frame(made) }
    }

    invariant every mine in 0..fern.parts.size {
      every mates in 0..mate.parts.size {
        open.has(Pair { mine, mates }) or is_settled(Pair { mine, mates }, pairs, fern, mate)
      }
    }

    pairs.push(closest)
    open = open.filter(pair => not pair.shares_a_frame(closest))
  }

  pairs
}

fn possible_pairs(fern: Fern, mate: Fern) -> List<Pair> {
  claim every pair: Pair {
    result.has(pair) == (pair.mine < fern.parts.size and pair.mates < mate.parts.size)
  }

  var pairs = List<Pair>()
  for mine in 0..fern.parts.size {
    pairs += List.filled_by(mate.parts.size, mates => Pair { mine, mates })
  }

  pairs
}

spec fn is_settled(pair: Pair, pairs: [Pair], fern: Fern, mate: Fern) -> Bool {
  any made in pairs {
    (made.mine == pair.mine or made.mates == pair.mates)
      and made.rank(fern, mate) <= pair.rank(fern, mate)
  }
}

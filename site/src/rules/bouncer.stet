// The point that draws a fern, by hopping again and again into a frame that's picked at random.
import random
import ./fern { Fern }
import ./frame { Frame, Point }

// After this many hops, the point is on the fern to well within a pixel, wherever it began.
const settling_hops = 300

const tickets_to_share = 1000

pub type Bouncer {
  frames: List<Frame>,
  tickets: List<u8>,  // Each hop draws one of these, which is the index of a frame.
  rng: random.Rng,
  pub readonly point: Point,
}

// The seed is fixed, so that a fern looks and measures the same each time.
pub fn Bouncer.new(fern: Fern) -> Bouncer {
  frames = fern.frames()
  var bouncer = Bouncer {
    tickets: tickets_for(frames),
    frames,
    rng: random.new(1),
    point: Point.root(),
  }

  for _ in 0..settling_hops { bouncer.hop() }
  bouncer
}

// Returns the index of the frame that the point hopped into.
pub fn Bouncer.hop(edit self) -> ignorable Int {
  index = Int(@tickets[@rng.below(@tickets.size)])
  @point = @frames[index].carry(@point)
  index
}

// Where the point ends up if it hops into this frame every time.
pub fn tip_of(frame: Frame) -> Point {
  var point = Point.root()
  for _ in 0..settling_hops { point = frame.carry(point) }
  point
}

// A larger frame has more stone to stain, so it gets more tickets. Every frame gets at least one.
fn tickets_for(frames: [Frame]) -> List<u8> {
  total = frames.sum(weight)
  var tickets = List<u8>()
  for index, frame in frames {
    tickets.grow_by((weight(frame) * tickets_to_share).ceil_div(total), u8(index))
  }

  tickets
}

// A stem has next to no area, so its length counts for a little too.
fn weight(frame: Frame) -> Int {
  [a, b, c, d, _, _] = frame.numbers()
  (a * d - b * c).abs() + (a * a + b * b + c * c + d * d) / 16 + 400_000
}

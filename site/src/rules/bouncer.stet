// The point that draws a fern, by hopping again and again into a frame that's picked at random.
import random
import ./fern { Fern, most_parts }
import ./frame { Frame, Point }

// After this many hops, the point is on the fern to well within a pixel, wherever it began.
const settling_hops = 300

const tickets_to_share = 1000

pub type Bouncer {
  pub readonly frames: List<Frame>,
  tickets: List<u8>,  // Each hop draws one of these, which is the index of a frame.
  rng: random.Rng,
  pub readonly point: Point,
}
  claim not @tickets.is_empty() and every index in @tickets { index < @frames.size }

// The seed is fixed, so that a fern looks and measures the same each time.
pub fn Bouncer.new(fern: Fern) -> Bouncer {
  claim result.frames == fern.frames()
  claim never panics

  frames = fern.frames()
  var bouncer = Bouncer {
    tickets: tickets_for(frames),
    frames,
    rng: random.new(1),
    point: Point.root(),
  }

  for _ in 0..settling_hops { bouncer.hop() }
  bouncer
}

// Returns the index of the frame that the point hopped into.
pub fn Bouncer.hop(edit self) -> ignorable Int {
  claim @frames == old @frames
  claim 0 <= result < @frames.size and @point == @frames[result].carry(old @point)
  claim never panics
  claim terminates

  index = Int(@tickets[@rng.below(@tickets.size)])
  @point = @frames[index].carry(@point)
  index
}

// Where the point ends up if it hops into this frame every time.
pub fn tip_of(frame: Frame) -> Point {
  var point = Point.root()
  for _ in 0..settling_hops { point = frame.carry(point) }
  point
}

// A larger frame has more stone to stain, so it gets more tickets. Every frame gets at least one.
fn tickets_for(frames: [Frame]) -> List<u8> {
  require frames.size <= most_parts
  claim every index in result { index < frames.size }
  claim every index in 0..frames.size { result.has(u8(index)) }
  claim never panics

  total = frames.sum(weight)
  var tickets = List<u8>()
  for index, frame in frames {
    tickets.grow_by((weight(frame) * tickets_to_share).ceil_div(total), u8(index))
  }

  tickets
}

// A stem has next to no area, so its length counts for a little too.
fn weight(frame: Frame) -> Int {
  claim 0 < result <= 1_000_000_000

  [a, b, c, d, _, _] = frame.numbers()
  (a * d - b * c).abs() + (a * a + b * b + c * c + d * d) / 16 + 400_000
}

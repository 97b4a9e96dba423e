import vectors { vec2 }
import ./fern { Part }
import ./judged {
  clumped_dust, dust, fern_of, open_spiral, ragged_blot, slanted_bar, smudge, twig, upright_bar,
}
import ./pose { Pose }
import ./samples { filled, scattered_copies }
import ./shape { Shape }
import ./starters { Starter }

type Degrees = Int where 0 <= it < 360

test "every starter is in the usual range, and has a full brood of different offspring" {
  parent = each(Starter.all).fern()
  expect usual_range.has(coverage(parent))
  brood = breed(parent, usual_range, :bold, 1)
  expect Set.of(brood.offspring.map(child => child.fern)).size == 9
}

test "a smudge, a ragged blot and a solid bar are above the usual range" {
  expect coverage(fern_of(each(smudge, ragged_blot, upright_bar, slanted_bar))) > usual_range.high
}

test "scattered dust is below the usual range, but an open spiral and a twig are in it" {
  expect coverage(fern_of(dust)) < usual_range.low
  expect usual_range.has(coverage(fern_of(each(open_spiral, twig))))
}

test "any solid bar up to eight times as long as it's wide is above the usual range" (
  seed: Int,
  turn: Degrees,
) {
  var rng = random.new(seed)
  height = 0.1 + 2.0 * rng.float()
  bar = Pose { width: height / (1.0 + 7.0 * rng.float()), height, turn: F64(turn) }
  expect coverage(filled(bar.shape())) > usual_range.high
}

// Together the copies have over twice the picture's area, so they pile up into a ragged blot.
test "any heap of large copies is above the usual range" (seed: Int) {
  (count, size) = each((4, 0.75), (6, 0.94), (8, 0.6))
  expect coverage(scattered_copies(count, size, seed)) > usual_range.high
}

// End to end, the copies wouldn't reach across the picture, so the stain falls apart into grains.
test "any scatter of small copies is below the usual range" (seed: Int) {
  count = each(2, 4, 8)
  expect coverage(scattered_copies(count, 0.9 / F64(count), seed)) < usual_range.low
}

test "a scatter of small copies whose grains clump a little is still below the usual range" {
  expect coverage(scattered_copies(4, 0.225, 426176250)) < usual_range.low
}

test "dust in tight clumps is in the usual range, which is a limit of measuring" {
  expect coverage(fern_of(clumped_dust)) == 35
}

// The same picture, turned about its root.
fn turned(fern: Fern, degrees: F64) -> Fern {
  spin = vec2(degrees.to_radians().cos(), degrees.to_radians().sin())
  parts = fern.frames().map(frame => {
    Shape { root, across, up } = Shape.of(frame)
    shape = Shape {
      root: root.rotate(spin),
      across: (across * spin.x - up * spin.y).rotate(spin),
      up: (across * spin.y + up * spin.x).rotate(spin),
    }

    Part { frame: shape.nearest_frame() }
  })

  Fern { parts }
}

test "a starter is in the usual range at any slant" (turn: Degrees) {
  expect usual_range.has(coverage(turned(each(Starter.all).fern(), F64(turn))))
}

test "a range includes both of its ends" {
  brood = breed(Starter.frond.fern(), Range { low: 72, high: 72 }, :gentle, 1)
  expect not brood.offspring.is_empty() and brood.offspring.all(child => coverage(child.fern) == 72)
}

test "a range that no mutation reaches gets no offspring" {
  brood = breed(Starter.frond.fern(), Range { low: 95, high: 100 }, :gentle, 1)
  expect brood.offspring.is_empty() and brood.tried.size == 300
}

test "a fern with every frame locked has no mutations" {
  var parent = Starter.frond.fern()
  for i in 0..4 { parent.parts[i].is_locked = true }
  expect breed(parent, usual_range, :wild, 1).tried.is_empty()
}

test "a brood offers nothing once a lock or the range has changed" {
  var parent = Starter.frond.fern()
  brood = MeasuredBrood(breed(parent, usual_range, :bold, 1))
  expect brood.offers(parent, none, usual_range).size == 9
  expect brood.offers(parent, none, Range { low: 30, high: 35 }).is_empty()
  parent.parts[0].is_locked = true
  expect brood.offers(parent, none, usual_range).is_empty()
}

fn percents(offspring: [Offspring]) -> List<Int> { offspring.map(child => child.coverage) }

test "every hybrid is measured, and those in range are shuffled" {
  (frond, crozier) = (Starter.frond.fern(), Starter.crozier.fern())
  (one, other) = (cross(frond, crozier, usual_range, 1), cross(frond, crozier, usual_range, 2))
  expect one.tried.size == 14 and one.tried.count(percent => percent < 20) == 2
  expect percents(one.offspring).sorted() == [25, 37, 37, 50, 51, 51, 51, 67, 68, 72, 79, 80]
  expect one.offspring != other.offspring and Set.of(one.offspring) == Set.of(other.offspring)
}

test "hybrids are offered only to someone who has that mate, and mutations only with none" {
  (frond, crozier) = (Starter.frond.fern(), Starter.crozier.fern())
  hybrids = MeasuredBrood(cross(frond, crozier, usual_range, 1))
  expect hybrids.offers(frond, crozier, usual_range).size == 9
  expect hybrids.offers(frond, Starter.moss.fern(), usual_range).is_empty()
  expect hybrids.offers(frond, none, usual_range).is_empty()
  mutations = MeasuredBrood(breed(frond, usual_range, :bold, 1))
  expect mutations.offers(frond, crozier, usual_range).is_empty()
}

test "however many hybrids there are, they're shown nine at a time, and then over again" {
  (count, sizes) = each((0, [0].list()), (9, [9].list()), (10, [9, 1].list()), (18, [9, 9].list()))
  all = cross(Starter.frond.fern(), Starter.dendrite.fern(), Range { low: 0, high: 100 }, 1)
  var brood = MeasuredBrood(Brood { ..all, offspring: all.offspring[..count] })
  expect brood.has_others() == (sizes.size > 1)
  for _ in 0..2 {
    var seen = List<Offspring>()
    for size in sizes {
      expect brood.tiles().size == size
      seen += brood.tiles()
      brood.show_next()
    }

    expect seen == all.offspring[..count]
  }
}

test "an earlier brood's fern is offered again only if it has each locked frame, in its place" {
  var parent = Starter.frond.fern()
  parent.parts[2].is_locked = true
  brood = MeasuredBrood(breed(parent, usual_range, :bold, 1))
  expect brood.offer_again(4, parent, usual_range) == brood.tiles()[4]
  expect brood.offer_again(each(-1, 9), parent, usual_range) is none

  var moved = copy parent, shifted = copy parent, longer = Starter.dendrite.fern()
  moved.parts[2].frame.f += 1
  _ = shifted.parts.remove(0)
  expect brood.offer_again(4, longer, usual_range) == brood.tiles()[4]
  longer.parts[4].is_locked = true
  for fern in [moved, shifted, longer] { expect brood.offer_again(4, fern, usual_range) is none }
}

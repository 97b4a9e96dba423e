import ./judged { fern_of, open_spiral, ragged_blot, smudge, twig }
import ./pose { Pose }
import ./samples { filled, solid_square, triangle, upright_copies }
import ./shape { Shape }
import ./starters { Starter }

test "a square is solid but for its rim, however small it is" {
  // 94 by 94 cells are inside the rim, and 2.3% of those are beside one that's missed by chance,
  // which leaves 93.7%.
  expect coverage(solid_square()) == 94
  expect coverage(upright_copies(0.5, [(0.0, 0.0), (0.02, 0.0), (0.0, 0.02), (0.02, 0.02)])) == 94
}

test "a bar is solid but for its rim, standing or lying" {
  // These are 24, 8 and 4 cells wide, so 22, 6 and 2 of those are solid, for 94 cells of the 96.
  // That's 89.8%, 73.4% and 49.0%. Chance moves each by about 0.2, which tips the second one up.
  (height, percent) = each((0.4, 90), (1.2, 74), (2.4, 49))
  expect coverage(filled(Pose { width: 0.1, height, turn: each(0.0, 90.0) }.shape())) == percent
}

test "the darker parts of a stain count for more" {
  // This bar is 8 cells wide, and two hops in three go left. So 8 landings in 27 are on its left
  // rim, and 1 on its right. The rest are solid for 94 cells of the 96, which is 65.3%.
  (left, right) = ([(0.0, 0.0), (0.0, 0.6)], [(0.05, 0.0), (0.05, 0.6)])
  expect coverage(upright_copies(0.5, left[..] + left + right)) == 65
}

test "a line covers nothing, whichever way it runs" {
  expect coverage(upright_copies(0.5, [(0.0, 0.0), each((0.0, 0.5), (0.5, 0.0), (0.5, 0.5))])) == 0
}

test "dust and specks cover nothing" {
  expect coverage(upright_copies(0.1, [(0.0, 0.0), (0.9, 0.0), (0.0, 0.9)])) == 0
  expect coverage(upright_copies(0.9, [(0.3, 0.3), (0.3, 0.3)])) == 0
}

test "Sierpinski's triangle has bare stone beside every cell" { expect coverage(triangle()) == 0 }

test "the landings are each frame's tip, and then the point's hops" (fern: Fern) {
  spots = landings(fern)

  // A tip is the one spot that its frame leaves where it is.
  for i, frame in fern.frames() {
    expect (Shape.of(frame).at(spots[i].x, spots[i].y) - spots[i]).length() < 0.000_1
  }

  var bouncer = Bouncer(fern)
  for spot in spots[fern.parts.size..] {
    bouncer.hop()
    expect spot == spot_of(bouncer.point)
  }
}

// This follows README.md, in whole numbers, and shares nothing with the grid or its claims.
fn plain_coverage(fern: Fern) -> Int {
  var bouncer = Bouncer(fern), points = fern.frames().map(tip_of)
  for _ in 0..54_000 {
    bouncer.hop()
    points.push(bouncer.point)
  }

  (xs, ys) = (points.map(point => point.x).sorted(), points.map(point => point.y).sorted())
  side = max(xs[xs.size - 1] - xs[0], ys[ys.size - 1] - ys[0])
  cells =
    points.map(it => (min((it.x - xs[0]) * 96 / side, 95), min((it.y - ys[0]) * 96 / side, 95)))
  stained = Set.of(cells)
  solid = cells.count(((x, y)) => every i in 0..9 { stained.has((x - 1 + i % 3, y - 1 + i / 3)) })
  (100.0 * F64(solid) / F64(cells.size)).round().to_int_clamped()
}

test "lacy and ragged stains read what a plain count gives" {
  judged = [open_spiral, twig, ragged_blot, smudge].map(fern_of)
  fern = each(Starter.all.map(starter => starter.fern()) + judged)
  expect coverage(fern) == plain_coverage(fern)
}

test "a cell is solid only with all eight of its neighbors, and half a percent rounds up" {
  block = List.filled_by(9, i => Cell { column: i % 3, row: i / 3 })
  expect solid_share(block) == 11
  expect solid_share(block + List.filled(191, block[0])) == 1
  expect solid_share(block + List.filled(192, block[0])) == 0
  for gap in block { expect solid_share(block.filter(cell => cell != gap)) == 0 }
}

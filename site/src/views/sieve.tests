import ../rules/starters { Starter }

test "the summary counts both ends of the range as in it" {
  brood = Brood {
    parent: Starter.frond.fern(),
    range: Range { low: 15, high: 40 },
    offspring: [],
    tried: [14, 15, 20, 40, 41, 90],
  }

  expect summary(brood) == "Measured 6: 1 too dusty, 3 in range, 2 too solid."
}

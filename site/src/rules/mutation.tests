import ./starters { Starter }

test "any fern can be mutated for many generations" (
  ancestor: Fern,
  wildness: Wildness,
  seed: Int,
) {
  var rng = random.new(seed), fern = ancestor
  for _ in 0..10 { fern = mutate(fern, wildness, edit rng) }
  for i, part in ancestor.parts { expect (fern.parts[i] == part) == part.is_locked }
}

test "a fern keeps its height over the generations" {
  var rng = random.new(1), fern = Starter.frond.fern()
  for _ in 0..30 { fern = mutate(fern, :bold, edit rng) }
  expect height_of(fern).is_near(height_of(Starter.frond.fern()), 0.02)
}

fn total_turn(wildness: Wildness) -> F64 {
  var rng = random.new(1), total = 0.0
  for _ in 0..50 {
    shoot = mutate(Starter.frond.fern(), wildness, edit rng).parts[1]
    total += (Pose.of(shoot.frame).turn + 56.0).abs()
  }

  total
}

test "wilder mutations go further" {
  expect total_turn(:gentle) < total_turn(:bold) < total_turn(:wild)
}

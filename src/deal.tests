import ./model

test "a winnable nest has different eggs from the level's tables, and no free win" (
  level: Level,
  seed: u32,
) {
  var worths = Worths.new(), rng = random.new(seed)
  nest = winnable(level, edit worths, edit rng)
  expect nest.size == level.egg_count and Set.of(nest).size == nest.size
  expect nest.all(egg => eggs.cracks_of(egg).any(crack => crack.large <= level.last_table))
  expect 2 * worths.winning_cracks(nest).size <= eggs.legal_cracks(nest).size
}

test "a full search wins every winnable nest" {
  var worths = Worths.new(), rng = random.new(1), seen = Map<List<Int>, Bool>()
  level = each(Level.all)
  for _ in 0..5 {
    nest = winnable(level, edit worths, edit rng)
    expect model.can_force_win(nest.map(egg => egg), edit seen)
  }
}

test "about half of the mystery nests favor the first player" {
  var worths = Worths.new(), rng = random.new(1), wins = 0
  level = each(Level.all)
  for _ in 0..200 {
    nest = mystery(level, edit worths, edit rng)
    if worths.can_win(nest) { wins += 1 }
  }

  expect 75 <= wins <= 125
}

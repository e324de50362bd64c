import ./model

test "a winnable nest has different eggs from the level's tables, and no free win" (
  level: Level,
  seed: u32,
) {
  var worths = Worths.new(), rng = random.new(seed)
  nest = winnable(level, edit worths, edit rng)
  expect nest.size == level.egg_count and Set.of(nest).size == nest.size
  expect nest.all(egg => eggs.cracks_of(egg).any(crack => crack.large <= level.last_table))
  expect 2 * worths.winning_cracks(nest).size <= eggs.legal_cracks(nest).size
}

test "a full search wins every winnable nest" {
  var worths = Worths.new(), rng = random.new(1), seen = Map<List<Int>, Bool>()
  level = each(Level.all)
  for _ in 0..5 {
    nest = winnable(level, edit worths, edit rng)
    expect model.can_force_win(nest.map(egg => egg), edit seen)
  }
}

test "about half of the mystery nests favor the first player" {
  var worths = Worths.new(), rng = random.new(1), wins = 0
  level = each(Level.all)
  for _ in 0..200 {
    nest = mystery(level, edit worths, edit rng)
    if worths.can_win(nest) { wins += 1 }
  }

  expect 75 <= wins <= 125
}

test "each level deals its own number of eggs, from all of its tables and no others" {
  (level, egg_count, last_table) = each((Level.easy, 2, 5), (:medium, 3, 9), (:hard, 4, 12))
  var products = Set<Int>()
  for a in 2..=last_table {
    for b in 2..=last_table { products.add(a * b) }
  }

  var worths = Worths.new(), rng = random.new(1), dealt = Set<Int>()
  is_mystery = each(false, true)
  for _ in 0..300 {
    nest = if is_mystery {
      mystery(level, edit worths, edit rng)
    } else {
      winnable(level, edit worths, edit rng)
    }

    expect nest.size == egg_count
    for egg in nest { dealt.add(egg) }
  }

  expect dealt.keys().sorted() == products.keys().sorted()
}

test "a quiz has ten different nests, and five of them can be won" (level: Level, seed: u32) {
  var worths = Worths.new(), rng = random.new(seed), wins = 0
  nests = quiz(level, edit worths, edit rng)
  for nest in nests {
    expect nest.size == level.egg_count
    if worths.can_win(nest) { wins += 1 }
  }

  expect nests.size == 10 and Set.of(nests.map(nest => nest.sorted())).size == 10 and wins == 5
}

test "a question's place in a quiz doesn't give its answer away" {
  var worths = Worths.new(), rng = random.new(1), wins = [0; 10]
  level = each(Level.all)
  for _ in 0..200 {
    for at, nest in quiz(level, edit worths, edit rng) {
      if worths.can_win(nest) { wins[at] += 1 }
    }
  }

  expect wins.all(count => 75 <= count <= 125)
}

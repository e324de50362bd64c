import ./model

test "the worths of small eggs, worked out by hand" {
  var worths = Worths.new()
  (egg, expected) = each((2, 0), (7, 0), (4, 1), (6, 0), (8, 1), (9, 1), (12, 2), (30, 3))
  expect worths.of_egg(egg) == expected
}

// These come from a separate sieve over all the eggs up to a million.
test "the first egg of each higher worth" {
  var worths = Worths.new()
  firsts: List<Egg> = [300, 2254, 11_319, 26_235, 56_385]
  for at, egg in firsts { expect worths.of_egg(egg) == Worth(at + 4) }
}

test "equal worths cancel in a nest" {
  var worths = Worths.new()
  expect worths.of_nest([]) == 0
  expect worths.of_nest([4, 9]) == 0
  expect worths.of_nest([4, 12, 30]) == 0
  expect worths.of_nest([12, 30, 7]) == 1
}

test "worths agree with a search of the whole game, for every two eggs up to 50" {
  var worths = Worths.new(), seen = Map<List<Int>, Bool>()
  for a in 2..=50 {
    for b in a..=50 {
      expect worths.can_win([a, b]) == model.can_force_win([a, b], edit seen)
    }
  }
}

test "only the cracks that leave a lost nest are winning" {
  var worths = Worths.new()
  expect worths.winning_cracks([12]).map(crack => crack.small) == [2]
  expect worths.winning_cracks([12, 4]).map(crack => crack.small) == [3]
  expect worths.winning_cracks([6, 7]).is_empty()
}

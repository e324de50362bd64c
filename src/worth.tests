test "the worths of small eggs, worked out by hand" {
  var worths = Worths.new()
  (egg, expected) = each((2, 0), (7, 0), (4, 1), (6, 0), (8, 1), (9, 1), (12, 2), (30, 3))
  expect worths.of_egg(egg) == expected
}

// These come from a separate sieve over all the eggs up to a million.
test "the first egg of each higher worth" {
  var worths = Worths.new()
  firsts: List<Egg> = [300, 2254, 11_319, 26_235, 56_385]
  for at, egg in firsts { expect worths.of_egg(egg) == Worth(at + 4) }
}

test "equal worths cancel in a nest" {
  var worths = Worths.new()
  expect worths.of_nest([]) == 0
  expect worths.of_nest([4, 9]) == 0
  expect worths.of_nest([4, 12, 30]) == 0
  expect worths.of_nest([12, 30, 7]) == 1
}

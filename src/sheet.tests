import ./model

test "a sheet has its questions, their key and the line that asks them" {
  var worths = Worths.new()
  expect write([[15, 7, 9], [6, 6]], edit worths) == """
    For each nest, write a winning crack, or second if there's none.
    1. (9) (15)   primes: 7
    2. (6) (6)

    Answer key
    1. 9 = 3 x 3, 15 = 3 x 5
    2. second
    To take it here, type quiz 7 9 15 / 6 6
    """
}

test "the key agrees with a search of the whole game, for every two eggs up to 40" {
  var worths = Worths.new(), seen = Map<List<Int>, Bool>()
  for a in 2..=40 {
    for b in 2..=40 {
      expect coach.wins_smallest_first([a, b], edit worths).map(crack => (crack.small, crack.large))
        == model.winning_moves([a, b], edit seen).map(move => (move.small, move.large))
    }
  }
}

import ./eggs { crack_into }

test "the players take turns, and the last to crack wins" {
  starter = each(Seat.all)
  var game = Game.new([12, 7], starter)
  game.play(crack_into(3, 4))
  expect game.nest == [7, 4, 5] and game.winner() is none

  game.play(crack_into(2, 2))
  expect game.nest == [7, 5, 3, 3] and game.winner() == starter.other()
  expect game.first_nest() == [12, 7]
}

test "the referee names each foul" {
  nest: List<Egg> = [12, 7]
  expect referee(nest, Attempt { egg: each(none, some(12)), a: 4, b: 3 }) == crack_into(3, 4)
  expect referee(nest, Attempt { egg: 12, a: 3, b: 5 }) fails :wrong_product(15, 12)
  expect referee(nest, Attempt { egg: none, a: 3, b: 5 }) fails :no_such_egg(15)
  expect referee(nest, Attempt { egg: none, a: 1, b: 7 }) fails :prime(7)
  expect referee(nest, Attempt { egg: none, a: 1, b: 12 }) fails :small_factor
  expect referee(nest, Attempt { egg: none, a: -3, b: -4 }) fails :small_factor
  expect referee(nest, Attempt { egg: none, a: Int.max_value(), b: 2 }) fails :too_large
}

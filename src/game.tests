fn crack(a: Int, b: Int) -> Crack {
  Crack.of(a * b, a, b) else panic("the factors are above one")
}

test "the players take turns, and the last to crack wins" {
  starter = each(Seat.all)
  var game = Game.new([12, 7], starter)
  game.play(crack(3, 4))
  expect game.nest == [7, 4, 5] and game.winner() is none

  game.play(crack(2, 2))
  expect game.nest == [7, 5, 3, 3] and game.winner() == starter.other()
  expect game.first_nest() == [12, 7] and game.starter() == starter
}

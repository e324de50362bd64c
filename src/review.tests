import ./eggs { crack_into }

fn turn(nest: [eggs.Egg], a: Int, b: Int) -> Turn {
  Turn { seat: :one, nest, crack: crack_into(a, b) }
}

test "each kind of verdict" {
  var worths = Worths.new()
  expect judge(turn([12], 2, 6), edit worths) == :kept_win
  expect judge(turn([12], 3, 4), edit worths) == :missed_win(crack_into(2, 6))
  expect judge(turn([6], 2, 3), edit worths) == :no_chance
}

test "a win that isn't the coach's own choice is still a win" {
  var worths = Worths.new()
  expect judge(turn([20], 2, 10), edit worths) == :kept_win
  expect judge(turn([20], 4, 5), edit worths) == :kept_win
}

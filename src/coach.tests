import ./model

test "a worth is paid in powers of two" {
  expect [0, 1, 3, 6].map(value => tokens(Worth(value))) == ["no tokens", "[1]", "[2][1]", "[4][2]"]
}

test "the order decides between two eggs that both have a win" {
  var worths = Worths.new()
  expect advice([15, 9], :oldest_first, edit worths) == eggs.crack_into(3, 5)
  expect advice([15, 9], :smallest_first, edit worths) == eggs.crack_into(3, 3)
  expect advice([9, 15], each(Order.all), edit worths) == eggs.crack_into(3, 3)
}

test "a hint names the egg, but not its factors" {
  var worths = Worths.new()
  expect hint([4, 12], :oldest_first, edit worths)
    == "There's a winning way to crack 12. Type why to see it."
  expect hint([4, 9], :oldest_first, edit worths).starts_with("No crack wins")
}

test "a win is explained" {
  var worths = Worths.new()
  expect explain([30, 7, 12], :oldest_first, edit worths) == """
    Each egg has a worth, paid in tokens of 1, 2, 4 and so on. Primes are worth 0.
      (12) is worth 2: [2]
      (30) is worth 3: [2][1]
    Equal tokens cancel in pairs, which leaves [1].
    Crack 30 = 2 x 15. Its chicks 3 and 16 are worth 0 and 2.
    That swaps [2][1] for [2], and then nothing is left over.
    Any reply leaves a token over. Pair them up each turn, and you'll crack last.
    """
}

test "a loss is explained" {
  var worths = Worths.new()
  expect explain([4, 6, 9], :oldest_first, edit worths) == """
    Each egg has a worth, paid in tokens of 1, 2, 4 and so on. Primes are worth 0.
      (4) is worth 1: [1]
      (6) is worth 0: no tokens
      (9) is worth 1: [1]
    Equal tokens cancel in pairs, which leaves no tokens.
    Whatever you crack will leave a token over, and a perfect player will pair
    them up again each turn, and so crack last.
    """
}

// Pays a worth in the largest tokens that fit.
fn paid(value: Int) -> Text {
  var text = "", owed = value
  for token in [8, 4, 2, 1] {
    if owed >= token {
      text.add("[{token}]")
      owed -= token
    }
  }

  if value == 0 { "no tokens" } else { text }
}

test "every worth up to 15 is paid in full" {
  for value in 0..16 { expect tokens(Worth(value)) == paid(value) }
}

test "every number in an explanation is true, for two eggs up to 40 and some larger ones" {
  var worths = Worths.new()
  for a in 2..=40 {
    for b in List.filled_by(39, at => at + 2) + [144, 300] {
      text = explain([a, Egg(b)], :oldest_first, edit worths)
      for egg in [a, b] {
        value = model.worth(egg)
        expect text.contains("({egg}) is worth {value}: {paid(value)}\n") == model.has_factors(egg)
      }

      total = model.worth(a) ^ model.worth(b)
      expect text.contains("which leaves {paid(total)}.")
      expect text.contains("Whatever you crack") == (total == 0)
      expect total == 0 or model.moves([a, b]).any(move => recommends(text, move, total))
    }
  }
}

fn recommends(text: Str, move: model.Move, total: Int) -> Bool {
  (small, large) = (move.small + 1, move.large + 1)
  text.contains("Crack {move.egg()} = {move.small} x {move.large}. Its chicks {small} and {large} ")
    and text.contains("are worth {model.worth(small)} and {model.worth(large)}.")
    and text.contains("swaps {paid(model.worth(move.egg()))} for {paid(move.left())},")
    and (total ^ model.worth(move.egg()) ^ move.left()) == 0
}

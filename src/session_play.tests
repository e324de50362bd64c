// Starting games and playing them.
import server/scenarios { run_command }
import ./main { last_output, output, with_game }
import ./model

test "new and mystery keep the last level" with scenarios {
  (level, egg_count) = each(("easy", 2), ("medium", 3), ("hard", 4))
  asked = each("new", "mystery")
  with_game(() => {
    expect model.eggs_shown(last_output([asked], "--level {level}")).size == egg_count
    for earlier in ["new {level}", "mystery {level}"] {
      expect model.eggs_shown(last_output([earlier, "nest 12", asked], "--level medium")).size
        == egg_count
    }
  })
}

test "a new nest is always winnable, and a mystery about half the time" with scenarios {
  (asked, fewest, most) = each(("new", 100, 100), ("mystery", 35, 65))
  with_game(() => {
    printed = run_command("--seed 1", input: "{asked}\n".repeat(100)).stdout
    nests = printed.lines().filter(line => line.contains("Nest:")).last_items(100)
    expect fewest <= nests.count(line => model.is_win(model.eggs_shown(line))) <= most
  })
}

test "the right crack wins" with scenarios {
  with_game(() => {
    expect last_output(["nest 12", "2 x 6"]) == """
      You cracked 12 = 2 x 6, and out came 3 and 7.
        Nest: nothing to crack   primes: 3 7
      You cracked the last egg and won!
      Type again or new.
      """
    expect last_output(["nest 12", "2 x 6", "2 x 6"]) == "This game is over. Type again or new."
    expect last_output(["nest 12", "2 x 6", "again"]) == "  Nest: (12)\nYour turn."
  })
}

test "the Hen punishes the wrong crack" with scenarios {
  with_game(() => {
    expect last_output(["nest 12", "3 x 4"]) == """
      You cracked 12 = 3 x 4, and out came 4 and 5.
        Nest: (4)   primes: 5
      The Hen cracked 4 = 2 x 2, and out came 3 and 3.
        Nest: nothing to crack   primes: 3 3 5
      The Hen cracked the last egg and won!
      The coach spotted 1 missed win. Type review to see.
      Type again or new.
      """
  })
}

test "two friends take turns" with scenarios {
  with_game(() => {
    expect last_output(["nest 6", "2 x 3"], "--opponent friend").ends_with("Player 2, your turn.")
    expect last_output(["nest 6", "opponent friend", "2 x 3", "2 x 2"])
      .contains("Player 2 cracked the last egg and won!")
  })
}

test "a foul is explained, and costs no turn" with scenarios {
  with_game(() => {
    expect last_output(["nest 24 7", "24 = 4 x 7"]) == "4 x 7 is 28, not 24."
    expect last_output(["nest 24 7", "4 x 7"]) == "4 x 7 is 28, and there's no 28 in the nest."
    expect last_output(["nest 24 7", "1 x 7"]) == "7 is prime, so it can't be cracked."
    expect last_output(["nest 24 7", "1 x 24"]) == "Both factors have to be above one."
    expect last_output(["nest 24 7", "4294967296 x 4294967296"])
      == "4294967296 x 4294967296 is far from any egg in the nest."
    expect last_output(["nest 24 7", "1 x 24", "dance", "nest 5 7", "look"])
      == "  Nest: (24)   primes: 7\nYour turn."
  })
}

test "after several fouls, a crack is played however it's written" with scenarios {
  with_game(() => {
    lines: List<Str> = [
      "nest 12 12 24 7",
      "24 = 4 x 7",
      "1 x 7",
      "-3 x -4",
      "4294967296 x 4294967296",
      "2 x 2 x 3",
      "3 4",
      "12 = 4*3",
      "Crack 6X2",
      "4 × 6 = 24",
      "review",
    ]
    expect output(lines, "--opponent friend") == """
        Nest: (12) (12) (24)   primes: 7
      Player 1, your turn.
      4 x 7 is 28, not 24.
      7 is prime, so it can't be cracked.
      Both factors have to be above one.
      4294967296 x 4294967296 is far from any egg in the nest.
      Write a crack as two whole factors, like 3 x 4 or 12 = 3 x 4.
      Write a crack as two whole factors, like 3 x 4 or 12 = 3 x 4.
      Player 1 cracked 12 = 3 x 4, and out came 4 and 5.
        Nest: (4) (12) (24)   primes: 5 7
      Player 2, your turn.
      Player 2 cracked 12 = 2 x 6, and out came 3 and 7.
        Nest: (4) (24)   primes: 3 5 7 7
      Player 1, your turn.
      Player 1 cracked 24 = 4 x 6, and out came 5 and 7.
        Nest: (4)   primes: 3 5 5 7 7 7
      Player 2, your turn.
      1. (12) (12) (24)   primes: 7
         Player 1 cracked 12 = 3 x 4: missed a win, as 24 = 2 x 12 wins
      2. (4) (12) (24)   primes: 5 7
         Player 2 cracked 12 = 2 x 6: a winning crack
      3. (4) (24)   primes: 3 5 7 7
         Player 1 cracked 24 = 4 x 6: no crack would have won
      """
  })
}

test "the student may go second, but only at the start" with scenarios {
  with_game(() => {
    expect last_output(["nest 6", "second"]) == """
        Nest: (6)
      The Hen cracked 6 = 2 x 3, and out came 3 and 4.
        Nest: (4)   primes: 3
      Your turn.
      """
    expect last_output(["nest 6", "second", "second"]).starts_with("It's too late")
    expect last_output(["nest 6", "second", "again"]) == "  Nest: (6)\nYour turn."
  })
}

test "undo goes back to the last human crack" with scenarios {
  with_game(() => {
    expect last_output(["nest 12", "3 x 4", "undo"])
      == "Took back 12 = 3 x 4.\n  Nest: (12)\nYour turn."
    expect last_output(["nest 6", "second", "undo"]) == "There's no crack of yours to take back."
    expect last_output(["nest 12", "3 x 4", "2 x 2", "undo"], "--opponent friend")
      == "Took back 4 = 2 x 2.\n  Nest: (4)   primes: 5\nPlayer 2, your turn."
  })
}

test "a command that comes too early or too late is explained" with scenarios {
  with_game(() => {
    lines: List<Str> = [
      "nest 6", "undo", "second", "second", "undo", "2 x 2", "2 x 2", "hint", "why", "", "nest",
      "undo", "hint",
    ]
    expect output(lines) == """
        Nest: (6)
      Your turn.
      There's no crack of yours to take back.
        Nest: (6)
      The Hen cracked 6 = 2 x 3, and out came 3 and 4.
        Nest: (4)   primes: 3
      Your turn.
      It's too late for that: an egg has been cracked.
      There's no crack of yours to take back.
      You cracked 4 = 2 x 2, and out came 3 and 3.
        Nest: nothing to crack   primes: 3 3 3
      You cracked the last egg and won!
      Type again or new.
      This game is over. Type again or new.
      This game is over. Type again or new.
      This game is over. Type again or new.
        Nest: nothing to crack   primes: 3 3 3
      You cracked the last egg and won!
      Type again or new.
        Nest: nothing to crack   primes: 3 3 3
      You cracked the last egg and won!
      Type again or new.
      Took back 4 = 2 x 2.
        Nest: (4)   primes: 3
      Your turn.
      There's a winning way to crack 4. Type why to see it.
      """
  })
}

type SmallFactor = Int where 2 <= it <= 1000

test "an egg with a small factor holds up nothing that needs no thought" (
  factor: SmallFactor,
  offset: u16,
) {
  egg = factor * (999_999_999_999 / factor - offset)
  var sitting = Session.start(:friend, :easy, 1)
  for line in [
    "nest {egg} 6",
    "1 x {egg}",
    "second",
    "2 x 3",
    "undo",
    "again",
    "opponent perfect",
  ] {
    sitting.obey(command.parse(line))
  }

  expect Console.print.calls.last_items(2).map(call => call.args.t)
    == ["  Nest: (6) ({egg})", "Your turn."]
}

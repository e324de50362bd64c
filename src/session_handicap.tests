// Handicaps, as a player meets them: first in set games through main, and then against the model.
import server/scenarios
import ./main { last_output, output, with_game }
import ./model
import ./model_lines { random_game_line, random_quiz_line }

test "a handicap starts a game that favors the student" with scenarios {
  with_game(() => {
    expect last_output(["nest 6", "handicap"]) == """
      Ways to give you a better chance with (6)
        1. Put in (4): 2 of 2 first cracks will win.
        2. Put in (12): 1 of 3 first cracks will win.
        3. Put in (30): 1 of 4 first cracks will win.
        4. Go second: every first crack has a winning reply.
      To start a game with one, type its number after handicap, like handicap 1.
      """
    expect last_output(["nest 6", "handicap 2"]).ends_with("  Nest: (6) (12)\nYour turn.")
    expect last_output(["nest 6", "handicap 4"]).contains("The Hen cracked 6 = 2 x 3")
    expect last_output(["nest 6", "handicap 0"]).starts_with("Type handicap to see")
    expect last_output(["nest 6", "handicap 5"]).starts_with("Type handicap to see")
  })
}

test "after a game, a handicap is for a rematch" with scenarios {
  with_game(() => {
    expect last_output(["nest 6", "2 x 3", "handicap 1"]).ends_with("  Nest: (4) (6)\nYour turn.")
    expect last_output(["nest 4 12", "3 x 4", "2 x 2", "2 x 2", "handicap 1"], "--opponent friend")
      .ends_with("Player 2, your turn.")
  })
}

test "a finished nest isn't called winnable" with scenarios {
  with_game(() => {
    expect last_output(["nest 4", "2 x 2", "handicap"])
      == "No handicap makes this winnable nest easier: (4)"
  })
}

test "a beaten friend is told to go first, and friends' sides aren't judged" with scenarios {
  with_game(() => {
    lines: List<Str> = [
      "nest 4 4", "hint", "2 x 2", "2 x 2", "review", "nest 4", "second", "2 x 2", "review",
      "handicap", "nest 4 6", "handicap", "2 x 2", "2 x 3", "2 x 2", "handicap",
    ]
    expect output(lines, "--opponent friend") == """
        Nest: (4) (4)
      Player 1, your turn.
      No crack wins against perfect play. Type why to see the reason.
      Player 1 cracked 4 = 2 x 2, and out came 3 and 3.
        Nest: (4)   primes: 3 3
      Player 2, your turn.
      Player 2 cracked 4 = 2 x 2, and out came 3 and 3.
        Nest: nothing to crack   primes: 3 3 3 3
      Player 2 cracked the last egg and won!
      Type again or new.
      1. (4) (4)
         Player 1 cracked 4 = 2 x 2: no crack would have won
      2. (4)   primes: 3 3
         Player 2 cracked 4 = 2 x 2: a winning crack
        Nest: (4)
      Player 1, your turn.
        Nest: (4)
      Player 2, your turn.
      Player 2 cracked 4 = 2 x 2, and out came 3 and 3.
        Nest: nothing to crack   primes: 3 3
      Player 2 cracked the last egg and won!
      Type again or new.
      1. (4)
         Player 2 cracked 4 = 2 x 2: a winning crack
      No handicap makes this winnable nest easier: (4)
      Player 1 can win it by going first.
        Nest: (4) (6)
      Player 1, your turn.
      No handicap makes this winnable nest easier: (4) (6)
      Player 1 cracked 4 = 2 x 2, and out came 3 and 3.
        Nest: (6)   primes: 3 3
      Player 2, your turn.
      Player 2 cracked 6 = 2 x 3, and out came 3 and 4.
        Nest: (4)   primes: 3 3 3
      Player 1, your turn.
      Player 1 cracked 4 = 2 x 2, and out came 3 and 3.
        Nest: nothing to crack   primes: 3 3 3 3 3
      Player 1 cracked the last egg and won!
      Type again or new.
      No handicap makes this winnable nest easier: (4) (6)
      Player 2 can win it by going first.
      """
  })
}

test "between friends, going second gives either player the winning side" with scenarios {
  with_game(() => {
    expect last_output(["nest 6", "handicap 4"], "--opponent friend") == """
      Go second: every first crack has a winning reply.
        Nest: (6)
      Player 2, your turn.
      """
    expect last_output(["nest 6", "second", "handicap"], "--opponent friend")
      .starts_with("Ways to give Player 2 a better chance")
    expect last_output(["nest 6", "second", "handicap 4"], "--opponent friend") == """
      Go second: every first crack has a winning reply.
        Nest: (6)
      Player 1, your turn.
      """
  })
}

test "a rematch against the Hen keeps its handicap" with scenarios {
  with_game(() => {
    lines: List<Str> = [
      "nest 6 6", "handicap 4", "again", "nest 7", "again", "nest 6 6", "second", "again",
    ]
    expect output(lines) == """
        Nest: (6) (6)
      Your turn.
      Go second: every first crack has a winning reply.
        Nest: (6) (6)
      The Hen cracked 6 = 2 x 3, and out came 3 and 4.
        Nest: (4) (6)   primes: 3
      Your turn.
        Nest: (6) (6)
      The Hen cracked 6 = 2 x 3, and out came 3 and 4.
        Nest: (4) (6)   primes: 3
      Your turn.
      Primes can't be cracked, so a nest needs some other egg too.
        Nest: (6) (6)
      The Hen cracked 6 = 2 x 3, and out came 3 and 4.
        Nest: (4) (6)   primes: 3
      Your turn.
        Nest: (6) (6)
      Your turn.
        Nest: (6) (6)
      The Hen cracked 6 = 2 x 3, and out came 3 and 4.
        Nest: (4) (6)   primes: 3
      Your turn.
        Nest: (6) (6)
      Your turn.
      """
  })
}

test "a rematch between friends keeps its handicap" with scenarios {
  with_game(() => {
    lines: List<Str> = [
      "nest 9 15", "3 x 5", "handicap 1", "again", "second", "3 x 3", "undo", "again",
      "opponent friend", "again",
    ]
    expect output(lines, "--opponent friend") == """
        Nest: (9) (15)
      Player 1, your turn.
      Player 1 cracked 15 = 3 x 5, and out came 4 and 6.
        Nest: (4) (6) (9)
      Player 2, your turn.
      Take out (4): 2 of 2 first cracks will win.
        Nest: (6) (9)
      Player 2, your turn.
        Nest: (6) (9)
      Player 2, your turn.
        Nest: (6) (9)
      Player 1, your turn.
      Player 1 cracked 9 = 3 x 3, and out came 4 and 4.
        Nest: (4) (4) (6)
      Player 2, your turn.
      Took back 9 = 3 x 3.
        Nest: (6) (9)
      Player 1, your turn.
        Nest: (6) (9)
      Player 2, your turn.
      Two players share the keyboard.
        Nest: (6) (9)
      Player 1, your turn.
        Nest: (6) (9)
      Player 1, your turn.
      """
  })
}

test "a handicap's number picks from the last list that was shown" with scenarios {
  with_game(() => {
    lines: List<Str> = [
      "nest 12 30 56", "handicap", "handicap 1", "handicap 2", "handicap 8", "again", "handicap",
      "handicap 1", "nest 12 30 56", "handicap 1", "handicap 2",
    ]
    expect output(lines) == """
        Nest: (12) (30) (56)
      Your turn.
      Ways to give you a better chance with (12) (30) (56)
        1. Take out (12): 1 of 6 first cracks will win.
        2. Take out (30): 1 of 5 first cracks will win.
        3. Take out (56): 1 of 5 first cracks will win.
        4. Put in (4): 5 of 9 first cracks will win.
        5. Put in (12): 2 of 8 first cracks will win.
        6. Put in (30): 2 of 8 first cracks will win.
        7. Go second: every first crack has a winning reply.
      To start a game with one, type its number after handicap, like handicap 1.
      Take out (12): 1 of 6 first cracks will win.
        Nest: (30) (56)
      Your turn.
      Take out (30): 1 of 5 first cracks will win.
        Nest: (12) (56)
      Your turn.
      Type handicap to see the choices, and then pick one, like handicap 1.
        Nest: (12) (56)
      Your turn.
      Ways to give you a better chance with (12) (56)
        1. Take out (12): 3 of 3 first cracks will win.
        2. Take out (56): 1 of 2 first cracks will win.
        3. Put in (12): 3 of 5 first cracks will win.
      To start a game with one, type its number after handicap, like handicap 1.
      Take out (12): 3 of 3 first cracks will win.
        Nest: (56)
      Your turn.
        Nest: (12) (30) (56)
      Your turn.
      Take out (12): 1 of 6 first cracks will win.
        Nest: (30) (56)
      Your turn.
      Take out (56): 1 of 3 first cracks will win.
        Nest: (30)
      Your turn.
      """
  })
}

test "a list of handicaps outlasts games and quizzes, but not a handicap that offers nothing"
    with scenarios {
  with_game(() => {
    lines: List<Str> = [
      "nest 12 12", "handicap", "handicap 1", "3 x 4", "again", "nest 7", "quiz 4", "stop",
      "handicap 2", "handicap 1", "handicap", "handicap 2",
    ]
    expect output(lines) == """
        Nest: (12) (12)
      Your turn.
      Ways to give you a better chance with (12) (12)
        1. Take out (12): 1 of 2 first cracks will win.
        2. Put in (4): 1 of 3 first cracks will win.
        3. Put in (12): 1 of 2 first cracks will win.
        4. Put in (30): 2 of 5 first cracks will win.
        5. Go second: every first crack has a winning reply.
      To start a game with one, type its number after handicap, like handicap 1.
      Take out (12): 1 of 2 first cracks will win.
        Nest: (12)
      Your turn.
      You cracked 12 = 3 x 4, and out came 4 and 5.
        Nest: (4)   primes: 5
      The Hen cracked 4 = 2 x 2, and out came 3 and 3.
        Nest: nothing to crack   primes: 3 3 5
      The Hen cracked the last egg and won!
      The coach spotted 1 missed win. Type review to see.
      Type again or new.
        Nest: (12)
      Your turn.
      Primes can't be cracked, so a nest needs some other egg too.
      Question 1 of 1: (4)
      Crack an egg to win, or type second.
      Score: 0 of 1.
      Type quiz missed to retry 1.
      Back to your game.
        Nest: (12)
      Your turn.
      Put in (4): 1 of 3 first cracks will win.
        Nest: (4) (12) (12)
      Your turn.
      Take out (12): 1 of 2 first cracks will win.
        Nest: (12)
      Your turn.
      No handicap makes this winnable nest easier: (12)
      Type handicap to see the choices, and then pick one, like handicap 1.
      """
  })
}

test "between friends, a listed handicap is for the player that the list named" with scenarios {
  with_game(() => {
    lines: List<Str> = [
      "nest 12 30", "2 x 15", "handicap", "handicap 1", "4 x 4", "handicap 2", "again",
      "opponent friend", "handicap 2",
    ]
    expect output(lines, "--opponent friend") == """
        Nest: (12) (30)
      Player 1, your turn.
      Player 1 cracked 30 = 2 x 15, and out came 3 and 16.
        Nest: (12) (16)   primes: 3
      Player 2, your turn.
      Ways to give Player 2 a better chance with (12) (16)   primes: 3
        1. Take out (12): 1 of 2 first cracks will win.
        2. Take out (16): 1 of 2 first cracks will win.
        3. Put in (4): 1 of 5 first cracks will win.
        4. Put in (12): 2 of 4 first cracks will win.
        5. Put in (30): 3 of 7 first cracks will win.
        6. Go second: every first crack has a winning reply.
      To start a game with one, type its number after handicap, like handicap 1.
      Take out (12): 1 of 2 first cracks will win.
        Nest: (16)   primes: 3
      Player 2, your turn.
      Player 2 cracked 16 = 4 x 4, and out came 5 and 5.
        Nest: nothing to crack   primes: 3 5 5
      Player 2 cracked the last egg and won!
      Type again or new.
      Take out (16): 1 of 2 first cracks will win.
        Nest: (12)   primes: 3
      Player 2, your turn.
        Nest: (12)   primes: 3
      Player 2, your turn.
      Two players share the keyboard.
        Nest: (12)   primes: 3
      Player 1, your turn.
      Type handicap to see the choices, and then pick one, like handicap 1.
      """
  })
}

// A long sitting seldom keeps a handicap for long, so this one takes many.
test "whatever follows a handicap, a rematch starts as the model says" (
  opponent: Opponent,
  seed: u32,
) {
  var pair = Pair.start(opponent, seed), rng = random.new(seed)
  for _ in 0..10 {
    pair.enter("nest {rng.between(2, 12)} {rng.between(2, 12)}")
    pair.enter(random_game_line(pair.sitting, edit rng))
    pair.enter("handicap {rng.between(1, 5)}")
    for _ in 0..4 {
      pair.enter(random_game_line(pair.sitting, edit rng))
      if rng.chance(0.5) { pair.enter("again") }
    }
  }
}

test "whatever follows a list of handicaps, a number gives the one that it showed" (
  opponent: Opponent,
  seed: u32,
) {
  var pair = Pair.start(opponent, seed), rng = random.new(seed)
  for _ in 0..8 {
    pair.enter("nest {rng.between(2, 20)} {rng.between(2, 20)}")
    pair.enter(random_game_line(pair.sitting, edit rng))
    pair.enter("handicap")
    for _ in 0..4 {
      if rng.chance(0.3) { pair.enter(random_quiz_line(pair.sitting, edit rng)) }

      pair.enter(random_game_line(pair.sitting, edit rng))
      pair.enter("stop")
      if rng.chance(0.5) { pair.enter("handicap {rng.between(0, 7)}") }
    }
  }
}

test "a beaten friend is always shown a way to win, for every two eggs up to 16" {
  a = each(4, 6, 8, 9, 10, 12, 14, 15, 16)
  goes_second = each(false, true)
  var pair = Pair.start(:friend, 1), rng = random.new(a)
  for b in 2..=16 {
    pair.enter("nest {a} {b}")
    if goes_second { pair.enter("second") }
    while rng.choice(model.moves(pair.sitting.nest)) is some(move) {
      pair.enter("{move.small} x {move.large}")
    }

    start = Console.print.calls.size
    pair.enter("handicap")
    expect printed_since(start).any(line => line.contains("Player {pair.sitting.player} "))
  }
}

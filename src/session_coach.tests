// Hints, reviews and missed wins, as a player meets them: first in set games through main, and then
// in random games on a Session.
import server/scenarios
import ./main { last_output, output, with_game }
import ./model

test "the coach advises while there's a game to play" with scenarios {
  with_game(() => {
    expect last_output(["nest 4 12", "hint"]).contains("crack 12.")
    expect last_output(["nest 4 12", "why"]).contains("Crack 12 = 3 x 4.")
    expect last_output(["tree 12"]).starts_with("(12) worth 2\n")
    expect last_output(["tree 144"]).ends_with("type tree 144 3.")
    expect last_output(["tree 144 1"]).ends_with("type tree 144 2.")
    expect last_output(["nest 4", "2 x 2", "hint"]).starts_with("This game is over.")
    expect last_output(["nest 4", "2 x 2", "why"]).starts_with("This game is over.")
  })
}

test "the coach takes a game's eggs in the order that they were typed, and a quiz's by size"
    with scenarios {
  with_game(() => {
    lines: List<Str> = [
      "nest 15 9", "hint", "why", "quiz 15 9", "hint", "stop", "again", "hint", "nest 9 15", "hint",
      "nest 26 12 30 4 8", "hint", "nest 26 8 4", "why",
    ]
    expect output(lines) == """
        Nest: (9) (15)
      Your turn.
      There's a winning way to crack 15. Type why to see it.
      Each egg has a worth, paid in tokens of 1, 2, 4 and so on. Primes are worth 0.
        (9) is worth 1: [1]
        (15) is worth 0: no tokens
      Equal tokens cancel in pairs, which leaves [1].
      Crack 15 = 3 x 5. Its chicks 4 and 6 are worth 1 and 0.
      That swaps no tokens for [1], and then nothing is left over.
      Any reply leaves a token over. Pair them up each turn, and you'll crack last.
      Question 1 of 1: (9) (15)
      Crack an egg to win, or type second.
      There's a winning way to crack 9. Type why to see it.
      Score: 0 of 1.
      Type quiz missed to retry 1.
      Back to your game.
        Nest: (9) (15)
      Your turn.
        Nest: (9) (15)
      Your turn.
      There's a winning way to crack 15. Type why to see it.
        Nest: (9) (15)
      Your turn.
      There's a winning way to crack 9. Type why to see it.
        Nest: (4) (8) (12) (26) (30)
      Your turn.
      No crack wins against perfect play. Type why to see the reason.
      Type second, and you can win.
        Nest: (4) (8) (26)
      Your turn.
      Each egg has a worth, paid in tokens of 1, 2, 4 and so on. Primes are worth 0.
        (4) is worth 1: [1]
        (8) is worth 1: [1]
        (26) is worth 1: [1]
      Equal tokens cancel in pairs, which leaves [1].
      Crack 26 = 2 x 13. Its chicks 3 and 14 are worth 0 and 0.
      That swaps [1] for no tokens, and then nothing is left over.
      Any reply leaves a token over. Pair them up each turn, and you'll crack last.
      """
  })
}

test "hints and reviews take the typed eggs in order, ahead of any that hatched" with scenarios {
  with_game(() => {
    lines: List<Str> = [
      "nest 80 66 6", "hint", "2 x 3", "hint", "undo", "2 x 33", "review", "nest 9 8 14 6", "2 x 3",
      "hint", "review",
    ]
    expect output(lines, "--opponent friend") == """
        Nest: (6) (66) (80)
      Player 1, your turn.
      There's a winning way to crack 80. Type why to see it.
      Player 1 cracked 6 = 2 x 3, and out came 3 and 4.
        Nest: (4) (66) (80)   primes: 3
      Player 2, your turn.
      There's a winning way to crack 80. Type why to see it.
      Took back 6 = 2 x 3.
        Nest: (6) (66) (80)
      Player 1, your turn.
      Player 1 cracked 66 = 2 x 33, and out came 3 and 34.
        Nest: (6) (34) (80)   primes: 3
      Player 2, your turn.
      1. (6) (66) (80)
         Player 1 cracked 66 = 2 x 33: missed a win, as 80 = 2 x 40 wins
        Nest: (6) (8) (9) (14)
      Player 1, your turn.
      Player 1 cracked 6 = 2 x 3, and out came 3 and 4.
        Nest: (4) (8) (9) (14)   primes: 3
      Player 2, your turn.
      There's a winning way to crack 9. Type why to see it.
      1. (6) (8) (9) (14)
         Player 1 cracked 6 = 2 x 3: no crack would have won
      """
  })
}

test "a review shows the win that was missed" with scenarios {
  with_game(() => {
    expect last_output(["review"]) == "No egg has been cracked yet."
    expect last_output(["nest 12", "3 x 4", "review"]) == """
      1. (12)
         You cracked 12 = 3 x 4: missed a win, as 12 = 2 x 6 wins
      2. (4)   primes: 5
         The Hen cracked 4 = 2 x 2: a winning crack
      """
  })
}

test "the end of a game counts every win that a person missed" with scenarios {
  with_game(() => {
    // Every crack but the last hands the win to the other player.
    expect last_output(
      ["nest 12 12 4", "3 x 4", "2 x 2", "2 x 2", "3 x 4", "2 x 2"],
      "--opponent friend",
    ).contains("The coach spotted 2 missed wins by Player 1 and 2 by Player 2.")
  })
}

test "friends' missed wins are counted apart" with scenarios {
  with_game(() => {
    lines: List<Str> = ["nest 12 16 30", "2 x 6", "4 x 4", "2 x 15", "4 x 4"]
    expect output(lines, "--opponent friend") == """
        Nest: (12) (16) (30)
      Player 1, your turn.
      Player 1 cracked 12 = 2 x 6, and out came 3 and 7.
        Nest: (16) (30)   primes: 3 7
      Player 2, your turn.
      Player 2 cracked 16 = 4 x 4, and out came 5 and 5.
        Nest: (30)   primes: 3 5 5 7
      Player 1, your turn.
      Player 1 cracked 30 = 2 x 15, and out came 3 and 16.
        Nest: (16)   primes: 3 3 5 5 7
      Player 2, your turn.
      Player 2 cracked 16 = 4 x 4, and out came 5 and 5.
        Nest: nothing to crack   primes: 3 3 5 5 5 5 7
      Player 2 cracked the last egg and won!
      The coach spotted 2 missed wins by Player 1 and 1 by Player 2. Type review to see.
      Type again or new.
      """
  })
}

test "a friend who missed no win is left out" with scenarios {
  with_game(() => {
    lines: List<Str> = ["nest 12 12", "2 x 6", "3 x 4", "2 x 2", "nest 4", "2 x 2"]
    expect output(lines, "--opponent friend") == """
        Nest: (12) (12)
      Player 1, your turn.
      Player 1 cracked 12 = 2 x 6, and out came 3 and 7.
        Nest: (12)   primes: 3 7
      Player 2, your turn.
      Player 2 cracked 12 = 3 x 4, and out came 4 and 5.
        Nest: (4)   primes: 3 5 7
      Player 1, your turn.
      Player 1 cracked 4 = 2 x 2, and out came 3 and 3.
        Nest: nothing to crack   primes: 3 3 3 5 7
      Player 1 cracked the last egg and won!
      The coach spotted 1 missed win by Player 2. Type review to see.
      Type again or new.
        Nest: (4)
      Player 1, your turn.
      Player 1 cracked 4 = 2 x 2, and out came 3 and 3.
        Nest: nothing to crack   primes: 3 3
      Player 1 cracked the last egg and won!
      Type again or new.
      """
  })
}

test "going second when a crack wins is a missed win" with scenarios {
  with_game(() => {
    lines: List<Str> = [
      "nest 12 15", "second", "review", "nest 9", "second", "2 x 2", "review", "undo", "review",
      "again", "review", "3 x 3", "2 x 2", "review",
    ]
    expect output(lines) == """
        Nest: (12) (15)
      Your turn.
        Nest: (12) (15)
      The Hen cracked 12 = 2 x 6, and out came 3 and 7.
        Nest: (15)   primes: 3 7
      Your turn.
      You went second: missed a win, as 12 = 2 x 6 wins
      1. (12) (15)
         The Hen cracked 12 = 2 x 6: a winning crack
        Nest: (9)
      Your turn.
        Nest: (9)
      The Hen cracked 9 = 3 x 3, and out came 4 and 4.
        Nest: (4) (4)
      Your turn.
      You cracked 4 = 2 x 2, and out came 3 and 3.
        Nest: (4)   primes: 3 3
      The Hen cracked 4 = 2 x 2, and out came 3 and 3.
        Nest: nothing to crack   primes: 3 3 3 3
      The Hen cracked the last egg and won!
      The coach spotted 1 missed win. Type review to see.
      Type again or new.
      You went second: missed a win, as 9 = 3 x 3 wins
      1. (9)
         The Hen cracked 9 = 3 x 3: a winning crack
      2. (4) (4)
         You cracked 4 = 2 x 2: no crack would have won
      3. (4)   primes: 3 3
         The Hen cracked 4 = 2 x 2: a winning crack
      Took back 4 = 2 x 2.
        Nest: (4) (4)
      Your turn.
      You went second: missed a win, as 9 = 3 x 3 wins
      1. (9)
         The Hen cracked 9 = 3 x 3: a winning crack
        Nest: (9)
      Your turn.
      No egg has been cracked yet.
      You cracked 9 = 3 x 3, and out came 4 and 4.
        Nest: (4) (4)
      The Hen cracked 4 = 2 x 2, and out came 3 and 3.
        Nest: (4)   primes: 3 3
      Your turn.
      You cracked 4 = 2 x 2, and out came 3 and 3.
        Nest: nothing to crack   primes: 3 3 3 3
      You cracked the last egg and won!
      Type again or new.
      1. (9)
         You cracked 9 = 3 x 3: a winning crack
      2. (4) (4)
         The Hen cracked 4 = 2 x 2: no crack would have won
      3. (4)   primes: 3 3
         You cracked 4 = 2 x 2: a winning crack
      """
  })
}

test "going first when no crack wins is a missed win, and the coach says to go second"
    with scenarios {
  with_game(() => {
    lines: List<Str> = [
      "nest 4 4", "hint", "why", "2 x 2", "review", "undo", "hint", "review", "second", "2 x 2",
      "review", "nest 6 6", "quiz 6 6", "hint", "stop", "handicap 4", "review",
    ]
    expect output(lines) == """
        Nest: (4) (4)
      Your turn.
      No crack wins against perfect play. Type why to see the reason.
      Type second, and you can win.
      Each egg has a worth, paid in tokens of 1, 2, 4 and so on. Primes are worth 0.
        (4) is worth 1: [1]
        (4) is worth 1: [1]
      Equal tokens cancel in pairs, which leaves no tokens.
      Whatever you crack will leave a token over, and a perfect player will pair
      them up again each turn, and so crack last.
      Type second, and you can win.
      You cracked 4 = 2 x 2, and out came 3 and 3.
        Nest: (4)   primes: 3 3
      The Hen cracked 4 = 2 x 2, and out came 3 and 3.
        Nest: nothing to crack   primes: 3 3 3 3
      The Hen cracked the last egg and won!
      The coach spotted 1 missed win. Type review to see.
      Type again or new.
      You went first: missed a win, as going second wins
      1. (4) (4)
         You cracked 4 = 2 x 2: no crack would have won
      2. (4)   primes: 3 3
         The Hen cracked 4 = 2 x 2: a winning crack
      Took back 4 = 2 x 2.
        Nest: (4) (4)
      Your turn.
      No crack wins against perfect play. Type why to see the reason.
      Type second, and you can win.
      No egg has been cracked yet.
        Nest: (4) (4)
      The Hen cracked 4 = 2 x 2, and out came 3 and 3.
        Nest: (4)   primes: 3 3
      Your turn.
      You cracked 4 = 2 x 2, and out came 3 and 3.
        Nest: nothing to crack   primes: 3 3 3 3
      You cracked the last egg and won!
      Type again or new.
      1. (4) (4)
         The Hen cracked 4 = 2 x 2: no crack would have won
      2. (4)   primes: 3 3
         You cracked 4 = 2 x 2: a winning crack
        Nest: (6) (6)
      Your turn.
      Question 1 of 1: (6) (6)
      Crack an egg to win, or type second.
      No crack wins against perfect play. Type why to see the reason.
      Score: 0 of 1.
      Type quiz missed to retry 1.
      Back to your game.
        Nest: (6) (6)
      Your turn.
      Go second: every first crack has a winning reply.
        Nest: (6) (6)
      The Hen cracked 6 = 2 x 3, and out came 3 and 4.
        Nest: (4) (6)   primes: 3
      Your turn.
      1. (6) (6)
         The Hen cracked 6 = 2 x 3: no crack would have won
      """
  })
}

test "the wrong side is a missed win against any Hen, whoever wins" with scenarios {
  with_game(() => {
    lines: List<Str> = [
      "nest 42", "second", "2 x 4", "review", "nest 6", "hint", "2 x 3", "review",
      "opponent perfect", "nest 42", "second", "hint", "review",
    ]
    expect output(lines, "--opponent sleepy") == """
        Nest: (42)
      Your turn.
        Nest: (42)
      The Hen cracked 42 = 6 x 7, and out came 7 and 8.
        Nest: (8)   primes: 7
      Your turn.
      You cracked 8 = 2 x 4, and out came 3 and 5.
        Nest: nothing to crack   primes: 3 5 7
      You cracked the last egg and won!
      The coach spotted 1 missed win. Type review to see.
      Type again or new.
      You went second: missed a win, as 42 = 2 x 21 wins
      1. (42)
         The Hen cracked 42 = 6 x 7: missed a win, as 42 = 2 x 21 wins
      2. (8)   primes: 7
         You cracked 8 = 2 x 4: a winning crack
        Nest: (6)
      Your turn.
      No crack wins against perfect play. Type why to see the reason.
      Type second, and you can win.
      You cracked 6 = 2 x 3, and out came 3 and 4.
        Nest: (4)   primes: 3
      The Hen cracked 4 = 2 x 2, and out came 3 and 3.
        Nest: nothing to crack   primes: 3 3 3
      The Hen cracked the last egg and won!
      The coach spotted 1 missed win. Type review to see.
      Type again or new.
      You went first: missed a win, as going second wins
      1. (6)
         You cracked 6 = 2 x 3: no crack would have won
      2. (4)   primes: 3
         The Hen cracked 4 = 2 x 2: a winning crack
      The Hen plays perfectly. Give her one chance, and she'll take it.
        Nest: (6)
      Your turn.
        Nest: (42)
      Your turn.
        Nest: (42)
      The Hen cracked 42 = 2 x 21, and out came 3 and 22.
        Nest: (22)   primes: 3
      Your turn.
      No crack wins against perfect play. Type why to see the reason.
      You went second: missed a win, as 42 = 2 x 21 wins
      1. (42)
         The Hen cracked 42 = 2 x 21: a winning crack
      """
  })
}

// Plays the game to its end with random cracks, reviews it, and returns all that has been printed.
fn play_out_and_review(edit session: Session, edit rng: Rng) -> List<Text> {
  while rng.choice(model.moves(session.game.nest.map(egg => Int(egg)))) is some(move) {
    session.obey(command.parse("{move.small} x {move.large}"))
  }

  session.obey(:review)
  printed_since(0)
}

// One side of every nest wins, and the student picks their side. This needs no model of the coach.
test "each person's count is what review shows, and a student who loses has missed a win" (
  seed: u32,
) {
  opponent = each(Opponent.all)
  var session = Session.start(:perfect, :easy, seed), rng = random.new(seed)
  drawn = List.filled_by(4, _ => "{rng.between(2, 6) * rng.between(2, 6)}").join(" ")
  session.obey(command.parse("opponent {opponent.name}"))
  session.obey(command.parse(each("mystery", "nest {drawn}")))
  if each(false, true) { session.obey(:second) }
  printed = play_out_and_review(edit session, edit rng)

  summary = printed.first_where(line => line.starts_with("The coach spotted")) else "0"
  people: List<Str> = if opponent is :friend { ["Player 1", "Player 2"] } else { ["You"] }
  for person in people {
    shown = printed.count(line => line.trim().starts_with(person) and line.contains("missed a win"))
    parts = summary.split_text(" and ")
    part = parts.first_where(part => person == "You" or part.contains(person)) else "0"
    expect part.words().filter_map(word => word.to_int()).first() == shown
    expect opponent is :friend or shown > 0 or printed.has("You cracked the last egg and won!")
  }
}

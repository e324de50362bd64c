// Quizzes and sheets, as a player meets them.
import server/scenarios
import ./main { last_output, output, with_game }
import ./model

test "a quiz marks each answer, and its missed questions can be retried" with scenarios {
  with_game(() => {
    lines: List<Str> = [
      "quiz 80 66 / 6 6 / 12 30 / 80 66 / 6 6 7",
      "16 x 5",
      "second",
      "6 x 2",
      "second",
      "3 x 2",
      "quiz missed",
      "15 x 2",
      "11 x 6",
      "second",
      "quiz missed",
    ]
    expect output(lines) == """
      Question 1 of 5: (66) (80)
      Crack an egg to win, or type second.
      Right!
      Question 2 of 5: (6) (6)
      Crack an egg to win, or type second.
      Right!
      Question 3 of 5: (12) (30)
      Crack an egg to win, or type second.
      Not quite: the reply 30 = 5 x 6 beats that. 30 = 2 x 15 wins.
      Question 4 of 5: (66) (80)
      Crack an egg to win, or type second.
      Not quite: 66 = 6 x 11 wins.
      Question 5 of 5: (6) (6)   primes: 7
      Crack an egg to win, or type second.
      Not quite: the reply 4 = 2 x 2 beats that. Go second.
      Score: 2 of 5.
      Type quiz missed to retry 3.
      Back to your game.
        Nest: (6) (12)
      Your turn.
      Question 1 of 3: (12) (30)
      Crack an egg to win, or type second.
      Right!
      Question 2 of 3: (66) (80)
      Crack an egg to win, or type second.
      Right!
      Question 3 of 3: (6) (6)   primes: 7
      Crack an egg to win, or type second.
      Right!
      Score: 3 of 3.
      Back to your game.
        Nest: (6) (12)
      Your turn.
      There's nothing to retry.
      """
  })
}

test "hint and why forfeit a point, and fouls, slips and trees are free" with scenarios {
  with_game(() => {
    lines: List<Str> = [
      "quiz 12 30/6 6/12", "hint", "look", "15 x 2", "why", "second", "1 x 12", "2 x 3", "oops",
      "tree 12 1", "6 x 2", "sheet missed",
    ]
    expect output(lines) == """
      Question 1 of 3: (12) (30)
      Crack an egg to win, or type second.
      There's a winning way to crack 30. Type why to see it.
      Question 1 of 3: (12) (30)
      Crack an egg to win, or type second.
      Right, with help.
      Question 2 of 3: (6) (6)
      Crack an egg to win, or type second.
      Each egg has a worth, paid in tokens of 1, 2, 4 and so on. Primes are worth 0.
        (6) is worth 0: no tokens
        (6) is worth 0: no tokens
      Equal tokens cancel in pairs, which leaves no tokens.
      Whatever you crack will leave a token over, and a perfect player will pair
      them up again each turn, and so crack last.
      Right, with help.
      Question 3 of 3: (12)
      Crack an egg to win, or type second.
      Both factors have to be above one.
      2 x 3 is 6, and there's no 6 in the nest.
      I don't know that one. Type a crack, like 3 x 4, or help.
      (12) worth 2
      ├─ 2 x 6 hatches 3 and 7, leaving 0
      └─ 3 x 4 hatches 4 and 5, leaving 1
         └─ (4) worth 1 ...
      A crack leaves the worth of its two chicks, once equal tokens have cancelled.
      The cracks of 12 leave 0, 1.
      Counting from 0, the first number missing is 2, so that's its worth.
      To open the eggs marked ..., type tree 12 2.
      Right!
      Score: 1 of 3.
      Type quiz missed to retry 2.
      Back to your game.
        Nest: (6) (12)
      Your turn.
      For each nest, write a winning crack, or second if there's none.
      1. (12) (30)
      2. (6) (6)

      Answer key
      1. 30 = 2 x 15
      2. second
      To take it here, type quiz 12 30 / 6 6
      """
  })
}

test "a quiz refuses the commands of the game, and stop keeps the rest for a retry" with scenarios {
  with_game(() => {
    lines: List<Str> = [
      "nest 6 6",
      "handicap 4",
      "quiz 9 15 / 4 9 / 16 24",
      "5 x 3",
      "undo",
      "again",
      "new hard",
      "mystery",
      "nest 12",
      "opponent friend",
      "handicap",
      "handicap 1",
      "review",
      "quiz",
      "sheet 12",
      "stop",
      "stop",
      "review",
      "again",
      "sheet 4",
      "quiz missed",
      "stop",
    ]
    expect output(lines) == """
        Nest: (6) (6)
      Your turn.
      Go second: every first crack has a winning reply.
        Nest: (6) (6)
      The Hen cracked 6 = 2 x 3, and out came 3 and 4.
        Nest: (4) (6)   primes: 3
      Your turn.
      Question 1 of 3: (9) (15)
      Crack an egg to win, or type second.
      Right!
      Question 2 of 3: (4) (9)
      Crack an egg to win, or type second.
      Finish the quiz first, or type stop.
      Finish the quiz first, or type stop.
      Finish the quiz first, or type stop.
      Finish the quiz first, or type stop.
      Finish the quiz first, or type stop.
      Finish the quiz first, or type stop.
      Finish the quiz first, or type stop.
      Finish the quiz first, or type stop.
      Finish the quiz first, or type stop.
      Finish the quiz first, or type stop.
      Finish the quiz first, or type stop.
      Score: 1 of 3.
      Type quiz missed to retry 2.
      Back to your game.
        Nest: (4) (6)   primes: 3
      Your turn.
      There's no quiz to stop.
      1. (6) (6)
         The Hen cracked 6 = 2 x 3: no crack would have won
        Nest: (6) (6)
      The Hen cracked 6 = 2 x 3, and out came 3 and 4.
        Nest: (4) (6)   primes: 3
      Your turn.
      For each nest, write a winning crack, or second if there's none.
      1. (4)

      Answer key
      1. 4 = 2 x 2
      To take it here, type quiz 4
      Question 1 of 2: (4) (9)
      Crack an egg to win, or type second.
      Score: 0 of 2.
      Type quiz missed to retry 2.
      Back to your game.
        Nest: (4) (6)   primes: 3
      Your turn.
      """
  })
}

test "rules and quit work in a quiz, and quitting gives no score" with scenarios {
  with_game(() => {
    lines: List<Str> = [
      "opponent fox", "quiz 12", "rules", "", "12 = 3 x 5", "nest 7", "quiz 7", "quit", "look",
    ]
    expect output(lines) == """
      The opponents are sleepy, clever, perfect and friend.
      Question 1 of 1: (12)
      Crack an egg to win, or type second.
      Take turns to crack an egg into two factors above one. Both factors grow by
      one as they hatch, so cracking 12 = 3 x 4 puts 4 and 5 in the nest.
      Primes can't be cracked. The last player to crack an egg wins.
      Question 1 of 1: (12)
      Crack an egg to win, or type second.
      3 x 5 is 15, not 12.
      Finish the quiz first, or type stop.
      Primes can't be cracked, so a nest needs some other egg too.
      Goodbye!
      """
  })
}

test "a quiz can be taken after a game has ended" with scenarios {
  with_game(() => {
    lines: List<Str> = ["nest 4", "2 x 2", "quiz 12 30 / 4", "hint", "6 x 5", "2 x 2", "undo"]
    expect output(lines) == """
        Nest: (4)
      Your turn.
      You cracked 4 = 2 x 2, and out came 3 and 3.
        Nest: nothing to crack   primes: 3 3
      You cracked the last egg and won!
      Type again or new.
      Question 1 of 2: (12) (30)
      Crack an egg to win, or type second.
      There's a winning way to crack 30. Type why to see it.
      Not quite: the reply 12 = 2 x 6 beats that. 30 = 2 x 15 wins.
      Question 2 of 2: (4)
      Crack an egg to win, or type second.
      Right!
      Score: 1 of 2.
      Type quiz missed to retry 1.
      Back to your game.
        Nest: nothing to crack   primes: 3 3
      You cracked the last egg and won!
      Type again or new.
      Took back 4 = 2 x 2.
        Nest: (4)
      Your turn.
      """
  })
}

test "a quiz in a game between friends leaves the turn as it was" with scenarios {
  with_game(() => {
    lines: List<Str> = ["nest 9 15", "3 x 5", "QUIZ 4,9 / 12", "second", "4 x 3", "undo"]
    expect output(lines, "--opponent friend") == """
        Nest: (9) (15)
      Player 1, your turn.
      Player 1 cracked 15 = 3 x 5, and out came 4 and 6.
        Nest: (4) (6) (9)
      Player 2, your turn.
      Question 1 of 2: (4) (9)
      Crack an egg to win, or type second.
      Right!
      Question 2 of 2: (12)
      Crack an egg to win, or type second.
      Not quite: the reply 4 = 2 x 2 beats that. 12 = 2 x 6 wins.
      Score: 1 of 2.
      Type quiz missed to retry 1.
      Back to your game.
        Nest: (4) (6) (9)
      Player 2, your turn.
      Took back 15 = 3 x 5.
        Nest: (9) (15)
      Player 1, your turn.
      """
  })
}

test "the order in which a question's eggs are typed makes no difference" with scenarios {
  rest: List<Str> = ["hint", "why", each("second", "2 x 33"), "sheet missed"]
  with_game(() => {
    expect output(["quiz 80 66"] + rest) == output(["quiz 66 80"] + rest)
  })
}

test "a sheet starts nothing" with scenarios {
  with_game(() => {
    lines: List<Str> = [
      "sheet 9 15 / 6 6",
      "sheet 80 66/12 12 7 12/18 7 8 / 9 4",
      "quiz missed",
      "sheet missed",
      "look",
    ]
    expect output(lines) == """
      For each nest, write a winning crack, or second if there's none.
      1. (9) (15)
      2. (6) (6)

      Answer key
      1. 9 = 3 x 3, 15 = 3 x 5
      2. second
      To take it here, type quiz 9 15 / 6 6
      For each nest, write a winning crack, or second if there's none.
      1. (66) (80)
      2. (12) (12) (12)   primes: 7
      3. (8) (18)   primes: 7
      4. (4) (9)

      Answer key
      1. 66 = 6 x 11, 80 = 2 x 40, 80 = 5 x 16
      2. 12 = 2 x 6
      3. 8 = 2 x 4, 18 = 2 x 9, 18 = 3 x 6
      4. second
      To take it here, type quiz 66 80 / 7 12 12 12 / 7 8 18 / 4 9
      There's nothing to retry.
      There's nothing to retry.
        Nest: (6) (12)
      Your turn.
      """
  })
}

test "a sheet's key lists the cracks of twin eggs once" with scenarios {
  with_game(() => {
    expect last_output(["sheet 12 12 7 12"])
      .ends_with("Answer key\n1. 12 = 2 x 6\nTo take it here, type quiz 7 12 12 12")
  })
}

test "a dealt sheet's key scores full marks in the quiz that its last line starts" with scenarios {
  level = each(Level.all)
  with_game(() => {
    printed = last_output(["sheet {level.name}"])
    lines = printed.lines()
    typed = [lines[23].trim_prefix("To take it here, type ")]
      + lines[13..23].map(line => line.cut(',').0[3..])
    taken = output(typed)
    for at, line in lines[1..11] {
      expect taken.contains("Question {at + 1} of 10: {line[3..].trim()}\n")
    }

    expect lines.size == 24 and taken.contains("Score: 10 of 10.\nBack to your game.")
  })
}

test "quizzes and sheets share their level with new" with scenarios {
  (level, egg_count) = each(("easy", 2), ("hard", 4))
  with_game(() => {
    for earlier in [
      "new {level}",
      "quiz {level}\nnew medium\nsheet medium\nstop",
      "sheet {level}",
    ] {
      for (asked, nest_count) in [("new", 1), ("quiz", 1), ("sheet", 10)] {
        expect model.eggs_in(last_output([earlier, asked], "--level medium")).size
          == nest_count * egg_count
      }
    }
  })
}

test "a bad quiz or sheet line is explained" with scenarios {
  with_game(() => {
    lines: List<Str> = [
      "quiz 1 / 2,048",
      "sheet 12 / 2,048",
      "quiz 12 / 1000000000000",
      "quiz 12 / 1 / 7",
      "quiz 12 / 7 / 1",
      "quiz 12 /",
      "sheet 12 // 1",
      "quiz /",
      "quiz hard 5",
      "quiz tricky",
      "sheet easy hard",
      "stop",
      "look",
    ]
    expect output(lines) == """
      Write numbers without commas, like 2048, and put spaces between them.
      Write numbers without commas, like 2048, and put spaces between them.
      The largest egg is 999999999999.
      An egg is a whole number from 2 up, like 12.
      Primes can't be cracked, so a nest needs some other egg too.
      Put a nest on each side of every slash.
      Put a nest on each side of every slash.
      Put a nest on each side of every slash.
      An egg is a whole number from 2 up, like 12.
      The levels are easy, medium and hard.
      The levels are easy, medium and hard.
      There's no quiz to stop.
        Nest: (6) (12)
      Your turn.
      """
  })
}

test "during a quiz, a bad quiz or sheet line is explained as mistyped" with scenarios {
  bad = each("quiz 7", "sheet 7", "quiz 12 /", "sheet tricky")
  with_game(() => {
    expect last_output(["quiz 12", bad]) == last_output([bad])
    expect last_output(["quiz 12", "nest 7"]) == "Finish the quiz first, or type stop."
  })
}

test "help describes quizzes and sheets" with scenarios {
  with_game(() => {
    text = last_output(["help"])
    for usage in ["quiz [LEVEL]", "quiz 12 30 / 6 6", "quiz missed", "stop", "sheet ..."] {
      expect text.contains("\n  {usage} ")
    }
  })
}

// These tests run the real main on a simulated machine.
import server/scenarios { becomes_true, run_command, start_command }
import ./model

pub fn with_game(scene: fn()) { scenarios.run(main, autostart: false, scene) }

// What the game prints for the last of the lines.
pub fn last_output(lines: [Str], options: Str = "") -> Text {
  before = run_command(
    "--seed 1 {options}",
    input: lines[..lines.size - 1].map(line => "{line}\n").join(""),
  )
  after = run_command("--seed 1 {options}", input: lines.join("\n"))
  expect after.exit_code == 0 and after.stderr == "" and after.stdout.starts_with(before.stdout)
  after.stdout[before.stdout.size..].trim_end()
}

// What the game prints for all of the lines.
pub fn output(lines: [Str], options: Str = "") -> Text {
  greeting = run_command("--seed 1 {options}").stdout
  game = run_command("--seed 1 {options}", input: lines.join("\n"))
  expect game.exit_code == 0 and game.stderr == "" and game.stdout.starts_with(greeting)
  game.stdout[greeting.size..].trim_end()
}

test "the right crack wins" with scenarios {
  with_game(() => {
    expect last_output(["nest 12", "2 x 6"]) == """
      You cracked 12 = 2 x 6, and out came 3 and 7.
        Nest: nothing to crack   primes: 3 7
      You cracked the last egg and won!
      Type again or new.
      """
    expect last_output(["nest 12", "2 x 6", "2 x 6"]) == "This game is over. Type again or new."
    expect last_output(["nest 12", "2 x 6", "again"]) == "  Nest: (12)\nYour turn."
  })
}

test "the Hen punishes the wrong crack" with scenarios {
  with_game(() => {
    expect last_output(["nest 12", "3 x 4"]) == """
      You cracked 12 = 3 x 4, and out came 4 and 5.
        Nest: (4)   primes: 5
      The Hen cracked 4 = 2 x 2, and out came 3 and 3.
        Nest: nothing to crack   primes: 3 3 5
      The Hen cracked the last egg and won!
      The coach spotted 1 missed win. Type review to see.
      Type again or new.
      """
  })
}

test "a foul is explained, and costs no turn" with scenarios {
  with_game(() => {
    expect last_output(["nest 24 7", "24 = 4 x 7"]) == "4 x 7 is 28, not 24."
    expect last_output(["nest 24 7", "4 x 7"]) == "4 x 7 is 28, and there's no 28 in the nest."
    expect last_output(["nest 24 7", "1 x 7"]) == "7 is prime, so it can't be cracked."
    expect last_output(["nest 24 7", "1 x 24"]) == "Both factors have to be above one."
    expect last_output(["nest 24 7", "4294967296 x 4294967296"])
      == "4294967296 x 4294967296 is far from any egg in the nest."
    expect last_output(["nest 24 7", "1 x 24", "dance", "nest 5 7", "look"])
      == "  Nest: (24)   primes: 7\nYour turn."
  })
}

test "the student may go second, but only at the start" with scenarios {
  with_game(() => {
    expect last_output(["nest 6", "second"]) == """
        Nest: (6)
      The Hen cracked 6 = 2 x 3, and out came 3 and 4.
        Nest: (4)   primes: 3
      Your turn.
      """
    expect last_output(["nest 6", "second", "second"]).starts_with("It's too late")
    expect last_output(["nest 6", "second", "again"]) == "  Nest: (6)\nYour turn."
  })
}

test "the first nest is easy unless a level is given" with scenarios {
  (options, egg_count) = each(("", 2), ("--level medium", 3), ("--level hard", 4))
  with_game(() => {
    expect model.eggs_shown(run_command(options).stdout).size == egg_count
  })
}

test "new and mystery keep the last level" with scenarios {
  (level, egg_count) = each(("easy", 2), ("medium", 3), ("hard", 4))
  asked = each("new", "mystery")
  with_game(() => {
    expect model.eggs_shown(last_output([asked], "--level {level}")).size == egg_count
    for earlier in ["new {level}", "mystery {level}"] {
      expect model.eggs_shown(last_output([earlier, "nest 12", asked], "--level medium")).size
        == egg_count
    }
  })
}

test "a new nest is always winnable, and a mystery about half the time" with scenarios {
  (asked, fewest, most) = each(("new", 100, 100), ("mystery", 35, 65))
  with_game(() => {
    printed = run_command("--seed 1", input: "{asked}\n".repeat(100)).stdout
    nests = printed.lines().filter(line => line.contains("Nest:")).last_items(100)
    expect fewest <= nests.count(line => model.is_win(model.eggs_shown(line))) <= most
  })
}

test "two friends take turns" with scenarios {
  with_game(() => {
    expect last_output(["nest 6", "2 x 3"], "--opponent friend").ends_with("Player 2, your turn.")
    expect last_output(["nest 6", "opponent friend", "2 x 3", "2 x 2"])
      .contains("Player 2 cracked the last egg and won!")
  })
}

test "undo goes back to the last human crack" with scenarios {
  with_game(() => {
    expect last_output(["nest 12", "3 x 4", "undo"])
      == "Took back 12 = 3 x 4.\n  Nest: (12)\nYour turn."
    expect last_output(["nest 6", "second", "undo"]) == "There's no crack of yours to take back."
    expect last_output(["nest 12", "3 x 4", "2 x 2", "undo"], "--opponent friend")
      == "Took back 4 = 2 x 2.\n  Nest: (4)   primes: 5\nPlayer 2, your turn."
  })
}

test "a number with a thousands comma is refused" with scenarios {
  with_game(() => {
    lines: List<Str> = [
      "nest 2,048",
      "tree 2,048",
      "nest 1,000",
      "nest 12,144 6",
      "nest 1,000,000,000,000",
      "look",
      "nest 12,30",
      "nest 12, 144",
      "nest 12,1440",
    ]
    expect output(lines) == """
      Write numbers without commas, like 2048, and put spaces between them.
      Write numbers without commas, like 2048, and put spaces between them.
      Write numbers without commas, like 2048, and put spaces between them.
      Write numbers without commas, like 2048, and put spaces between them.
      Write numbers without commas, like 2048, and put spaces between them.
        Nest: (6) (12)
      Your turn.
        Nest: (12) (30)
      Your turn.
        Nest: (12) (144)
      Your turn.
        Nest: (12) (1440)
      Your turn.
      """
  })
}

test "an egg above the largest is refused" with scenarios {
  with_game(() => {
    lines: List<Str> = [
      "nest 1000000000000",
      "nest 12 1000000000000000000",
      "tree 1000000000000 1",
      "tree 999999999999999999999999999999",
      "nest 1 1000000000000",
      "nest 1000000000000 1",
      "look",
      "nest 999999999999 999999999989",
      "999999999999999999999999999999 x 2",
    ]
    expect output(lines) == """
      The largest egg is 999999999999.
      The largest egg is 999999999999.
      The largest egg is 999999999999.
      The largest egg is 999999999999.
      An egg is a whole number from 2 up, like 12.
      The largest egg is 999999999999.
        Nest: (6) (12)
      Your turn.
        Nest: (999999999999)   primes: 999999999989
      Your turn.
      That number has more digits than I can hold.
      """
  })
}

test "the largest egg is answered with no warning" with scenarios {
  with_game(() => {
    expect last_output(["nest 999999999999"]) == "  Nest: (999999999999)\nYour turn."
    expect last_output(["nest 999999999999", "look"]) == "  Nest: (999999999999)\nYour turn."
    expect last_output(["tree 999999999999 1"]).starts_with("(999999999999) worth ")
  })
}

test "a refused line changes nothing" with scenarios {
  refused = each("nest 2,048", "tree 2,048", "nest 12 1000000000000", "nest 7", "handicap 9")
  (before, after): (List<Str>, List<Str>) =
    (["nest 12 12", "handicap 5"], ["look", "review", "again", "again", "new"])
  with_game(() => {
    expect output(before + [refused] + after).replace("{last_output(before + [refused])}\n", "")
      == output(before + after)
  })
}

type SmallFactor = Int where 2 <= it <= 1000

test "an egg with a small factor holds up nothing that needs no thought" (
  factor: SmallFactor,
  offset: u16,
) {
  egg = factor * (999_999_999_999 / factor - offset)
  var sitting = Session.start(:friend, :easy, 1)
  for line in [
    "nest {egg} 6",
    "1 x {egg}",
    "second",
    "2 x 3",
    "undo",
    "again",
    "opponent perfect",
  ] {
    sitting.obey(command.parse(line))
  }

  expect Console.print.calls.last_items(2).map(call => call.args.t)
    == ["  Nest: (6) ({egg})", "Your turn."]
}

test "each line is answered as it arrives, until quit" with scenarios {
  with_game(() => {
    game = start_command("")
    expect becomes_true(1s, () => game.stdout().ends_with("Your turn.\n"))
    game.type_text("quit\nlook\n")
    expect game.wait_for_exit(1s) == 0 and game.stdout().ends_with("Goodbye!\n")
  })
}

test "a mistyped line is explained, and the next one is read" with scenarios {
  with_game(() => {
    expect last_output(["dance"]) == "I don't know that one. Type a crack, like 3 x 4, or help."
    expect last_output(["nest 12", "3 x", "2 x 6"]).starts_with("You cracked 12 = 2 x 6")
  })
}

test "a seed repeats a sitting, and without one each sitting is new" with scenarios {
  seed = each(0, -5, Int.max_value(), Int.min_value())
  input = "new hard\nsecond\n".repeat(5)
  with_game(() => {
    first = run_command("--seed {seed}", input: input)
    expect first.exit_code == 0 and run_command("--seed {seed}", input: input) == first
    expect run_command("--seed 2", input: input) != first
    expect run_command("", input: input) != run_command("", input: input)
  })
}

test "a wrong option is refused" with scenarios {
  with_game(() => {
    refused = run_command("--level silly")
    expect refused.exit_code == 2 and refused.stdout == "" and refused.stderr.contains("level")
  })
}

test "after several fouls, a crack is played however it's written" with scenarios {
  with_game(() => {
    lines: List<Str> = [
      "nest 12 12 24 7",
      "24 = 4 x 7",
      "1 x 7",
      "-3 x -4",
      "4294967296 x 4294967296",
      "2 x 2 x 3",
      "3 4",
      "12 = 4*3",
      "Crack 6X2",
      "4 × 6 = 24",
      "review",
    ]
    expect output(lines, "--opponent friend") == """
        Nest: (12) (12) (24)   primes: 7
      Player 1, your turn.
      4 x 7 is 28, not 24.
      7 is prime, so it can't be cracked.
      Both factors have to be above one.
      4294967296 x 4294967296 is far from any egg in the nest.
      Write a crack as two whole factors, like 3 x 4 or 12 = 3 x 4.
      Write a crack as two whole factors, like 3 x 4 or 12 = 3 x 4.
      Player 1 cracked 12 = 3 x 4, and out came 4 and 5.
        Nest: (4) (12) (24)   primes: 5 7
      Player 2, your turn.
      Player 2 cracked 12 = 2 x 6, and out came 3 and 7.
        Nest: (4) (24)   primes: 3 5 7 7
      Player 1, your turn.
      Player 1 cracked 24 = 4 x 6, and out came 5 and 7.
        Nest: (4)   primes: 3 5 5 7 7 7
      Player 2, your turn.
      1. (12) (12) (24)   primes: 7
         Player 1 cracked 12 = 3 x 4: missed a win, as 24 = 2 x 12 wins
      2. (4) (12) (24)   primes: 5 7
         Player 2 cracked 12 = 2 x 6: a winning crack
      3. (4) (24)   primes: 3 5 7 7
         Player 1 cracked 24 = 4 x 6: no crack would have won
      """
  })
}

test "a command that comes too early or too late is explained" with scenarios {
  with_game(() => {
    lines: List<Str> = [
      "nest 6", "undo", "second", "second", "undo", "2 x 2", "2 x 2", "hint", "why", "", "nest",
      "undo", "hint",
    ]
    expect output(lines) == """
        Nest: (6)
      Your turn.
      There's no crack of yours to take back.
        Nest: (6)
      The Hen cracked 6 = 2 x 3, and out came 3 and 4.
        Nest: (4)   primes: 3
      Your turn.
      It's too late for that: an egg has been cracked.
      There's no crack of yours to take back.
      You cracked 4 = 2 x 2, and out came 3 and 3.
        Nest: nothing to crack   primes: 3 3 3
      You cracked the last egg and won!
      Type again or new.
      This game is over. Type again or new.
      This game is over. Type again or new.
      This game is over. Type again or new.
        Nest: nothing to crack   primes: 3 3 3
      You cracked the last egg and won!
      Type again or new.
        Nest: nothing to crack   primes: 3 3 3
      You cracked the last egg and won!
      Type again or new.
      Took back 4 = 2 x 2.
        Nest: (4)   primes: 3
      Your turn.
      There's a winning way to crack 4. Type why to see it.
      """
  })
}

test "a tree is drawn to the depth that's asked for, and a bad tree line is explained"
    with scenarios {
  with_game(() => {
    lines: List<Str> = ["tree 13", "tree 15 3", "tree 9", "tree", "tree 24 0", "tree 1 2 3"]
    expect output(lines) == """
      13 is prime. It can't be cracked, so it's worth 0.
      (15) worth 0
      └─ 3 x 5 hatches 4 and 6, leaving 1
         ├─ (4) worth 1
         │  └─ 2 x 2 hatches 3 and 3, leaving 0
         └─ (6) worth 0
            └─ 2 x 3 hatches 3 and 4, leaving 1
               └─ (4) worth 1, as above
      A crack leaves the worth of its two chicks, once equal tokens have cancelled.
      The cracks of 15 leave 1.
      Counting from 0, the first number missing is 0, so that's its worth.
      (9) worth 1
      └─ 3 x 3 hatches 4 and 4, leaving 0
         └─ (4) worth 1
            └─ 2 x 2 hatches 3 and 3, leaving 0
      A crack leaves the worth of its two chicks, once equal tokens have cancelled.
      The cracks of 9 leave 0.
      Counting from 0, the first number missing is 1, so that's its worth.
      Name an egg, like tree 24. To see three generations, type tree 24 3.
      Name an egg, like tree 24. To see three generations, type tree 24 3.
      Name an egg, like tree 24. To see three generations, type tree 24 3.
      """
  })
}

// The options, and how lines are read or refused. These tests run the real main on a simulated
// machine, and so do those in other files that use `with_game`.
import server/scenarios { becomes_true, run_command, start_command }
import ./model

pub fn with_game(scene: fn()) { scenarios.run(main, autostart: false, scene) }

// What the game prints for the last of the lines.
pub fn last_output(lines: [Str], options: Str = "") -> Text {
  before = run_command(
    "--seed 1 {options}",
    input: lines[..lines.size - 1].map(line => "{line}\n").join(""),
  )
  after = run_command("--seed 1 {options}", input: lines.join("\n"))
  expect after.exit_code == 0 and after.stderr == "" and after.stdout.starts_with(before.stdout)
  after.stdout[before.stdout.size..].trim_end()
}

// What the game prints for all of the lines.
pub fn output(lines: [Str], options: Str = "") -> Text {
  greeting = run_command("--seed 1 {options}").stdout
  game = run_command("--seed 1 {options}", input: lines.join("\n"))
  expect game.exit_code == 0 and game.stderr == "" and game.stdout.starts_with(greeting)
  game.stdout[greeting.size..].trim_end()
}

test "the game in README.md runs as shown" with scenarios {
  with_game(() => {
    expect run_command("--seed 2", input: "why\n2 x 8\n2 x 4\n2 x 2").stdout.trim_end() == """
      CRACKING NUMBER EGGS
      Take turns to crack an egg into two factors above one. Both factors grow by
      one as they hatch, so cracking 12 = 3 x 4 puts 4 and 5 in the nest.
      Primes can't be cracked. The last player to crack an egg wins.
      Type a crack as its two factors, like 3 x 4, or type help.

      The Hen plays perfectly. Give her one chance, and she'll take it.
      A new easy nest. It's winnable, if you find the right first crack.
        Nest: (8) (16)
      Your turn.
      Each egg has a worth, paid in tokens of 1, 2, 4 and so on. Primes are worth 0.
        (8) is worth 1: [1]
        (16) is worth 2: [2]
      Equal tokens cancel in pairs, which leaves [2][1].
      Crack 16 = 2 x 8. Its chicks 3 and 9 are worth 0 and 1.
      That swaps [2] for [1], and then nothing is left over.
      Any reply leaves a token over. Pair them up each turn, and you'll crack last.
      You cracked 16 = 2 x 8, and out came 3 and 9.
        Nest: (8) (9)   primes: 3
      The Hen cracked 9 = 3 x 3, and out came 4 and 4.
        Nest: (4) (4) (8)   primes: 3
      Your turn.
      You cracked 8 = 2 x 4, and out came 3 and 5.
        Nest: (4) (4)   primes: 3 3 5
      The Hen cracked 4 = 2 x 2, and out came 3 and 3.
        Nest: (4)   primes: 3 3 3 3 5
      Your turn.
      You cracked 4 = 2 x 2, and out came 3 and 3.
        Nest: nothing to crack   primes: 3 3 3 3 3 3 5
      You cracked the last egg and won!
      Type again or new.
      """
  })
}

test "the first nest is easy unless a level is given" with scenarios {
  (options, egg_count) = each(("", 2), ("--level medium", 3), ("--level hard", 4))
  with_game(() => {
    expect model.eggs_shown(run_command(options).stdout).size == egg_count
  })
}

test "a seed repeats a sitting, and without one each sitting is new" with scenarios {
  seed = each(0, -5, Int.max_value(), Int.min_value())
  input = "new hard\nsecond\n".repeat(5)
  with_game(() => {
    first = run_command("--seed {seed}", input: input)
    expect first.exit_code == 0 and run_command("--seed {seed}", input: input) == first
    expect run_command("--seed 2", input: input) != first
    expect run_command("", input: input) != run_command("", input: input)
  })
}

test "a wrong option is refused" with scenarios {
  with_game(() => {
    refused = run_command("--level silly")
    expect refused.exit_code == 2 and refused.stdout == "" and refused.stderr.contains("level")
  })
}

test "each line is answered as it arrives, until quit" with scenarios {
  with_game(() => {
    game = start_command("")
    expect becomes_true(1s, () => game.stdout().ends_with("Your turn.\n"))
    game.type_text("quit\nlook\n")
    expect game.wait_for_exit(1s) == 0 and game.stdout().ends_with("Goodbye!\n")
  })
}

test "a mistyped line is explained, and the next one is read" with scenarios {
  with_game(() => {
    expect last_output(["dance"]) == "I don't know that one. Type a crack, like 3 x 4, or help."
    expect last_output(["nest 12", "3 x", "2 x 6"]).starts_with("You cracked 12 = 2 x 6")
  })
}

test "a number with a thousands comma is refused" with scenarios {
  with_game(() => {
    lines: List<Str> = [
      "nest 2,048",
      "tree 2,048",
      "nest 1,000",
      "nest 12,144 6",
      "nest 1,000,000,000,000",
      "look",
      "nest 12,30",
      "nest 12, 144",
      "nest 12,1440",
    ]
    expect output(lines) == """
      Write numbers without commas, like 2048, and put spaces between them.
      Write numbers without commas, like 2048, and put spaces between them.
      Write numbers without commas, like 2048, and put spaces between them.
      Write numbers without commas, like 2048, and put spaces between them.
      Write numbers without commas, like 2048, and put spaces between them.
        Nest: (6) (12)
      Your turn.
        Nest: (12) (30)
      Your turn.
        Nest: (12) (144)
      Your turn.
        Nest: (12) (1440)
      Your turn.
      """
  })
}

test "an egg above the largest is refused" with scenarios {
  with_game(() => {
    lines: List<Str> = [
      "nest 1000000000000",
      "nest 12 1000000000000000000",
      "tree 1000000000000 1",
      "tree 999999999999999999999999999999",
      "nest 1 1000000000000",
      "nest 1000000000000 1",
      "look",
      "nest 999999999999 999999999989",
      "999999999999999999999999999999 x 2",
    ]
    expect output(lines) == """
      The largest egg is 999999999999.
      The largest egg is 999999999999.
      The largest egg is 999999999999.
      The largest egg is 999999999999.
      An egg is a whole number from 2 up, like 12.
      The largest egg is 999999999999.
        Nest: (6) (12)
      Your turn.
        Nest: (999999999999)   primes: 999999999989
      Your turn.
      That number has more digits than I can hold.
      """
  })
}

test "the largest egg is answered with no warning" with scenarios {
  with_game(() => {
    expect last_output(["nest 999999999999"]) == "  Nest: (999999999999)\nYour turn."
    expect last_output(["nest 999999999999", "look"]) == "  Nest: (999999999999)\nYour turn."
    expect last_output(["tree 999999999999 1"]).starts_with("(999999999999) worth ")
  })
}

test "a refused line changes nothing" with scenarios {
  refused = each("nest 2,048", "tree 2,048", "nest 12 1000000000000", "nest 7", "handicap 9")
  (before, after): (List<Str>, List<Str>) =
    (["nest 12 12", "handicap 5"], ["look", "review", "again", "again", "new"])
  with_game(() => {
    expect output(before + [refused] + after).replace("{last_output(before + [refused])}\n", "")
      == output(before + after)
  })
}

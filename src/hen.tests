// The Hen's picks: first from `choose` itself, and then in games through main.
import server/scenarios { run_command }
import ./main { last_output, output, with_game }
import ./model

type SmallEgg = Int where 2 <= it <= 40

// The small factors that the Hen picks, over many seeds.
fn choices(nest: [Egg], strength: Strength) -> List<Int> {
  var worths = Worths.new(), picked = Set<Int>()
  for seed in 0..50 {
    var rng = random.new(seed)
    if choose(nest, strength, edit worths, edit rng) is some(crack) { picked.add(crack.small) }
  }

  picked.keys().sorted()
}

test "a weaker Hen overlooks wins that a stronger one sees" {
  expect choices([12, 20, 23], :sleepy) == [2, 3, 4]
  expect choices([12, 20, 23], :clever) == [3]
  expect choices([30], :clever) == [3, 5]
  expect choices([30], :perfect) == [5]
}

test "each Hen picks among just the cracks that she should, on both sides of 20" {
  var worths = Worths.new(), rng = random.new(1), seen = Map<List<Int>, Bool>()
  strength = each(Strength.all)
  for egg in 2..=40 {
    var picked = Set<model.Move>()
    for _ in 0..100 {
      crack = choose([12, egg], strength, edit worths, edit rng) else panic("12 can be cracked")
      picked.add(model.Move { small: crack.small, large: crack.large })
    }

    expect picked == Set.of(model.hen_moves(strength.name, [12, egg], edit seen))
  }
}

test "each Hen picks among just the cracks that she should, for every egg up to 13 x 13" {
  var worths = Worths.new(), rng = random.new(1), seen = Map<List<Int>, Bool>()
  strength = each(Strength.all)
  other = each(2, 4, 26)  // It has no crack, only a table crack, or only another kind.
  for egg in 2..=169 {
    var picked = Set<model.Move>()
    for _ in 0..100 {
      if choose([other, egg], strength, edit worths, edit rng) is some(crack) {
        picked.add(model.Move { small: crack.small, large: crack.large })
      }
    }

    expect picked == Set.of(model.hen_moves(strength.name, [other, egg], edit seen))
  }
}

test "the perfect Hen leaves the tables only to keep a win" {
  expect choices([60], :perfect) == [5, 6]   // 2 x 30 and 3 x 20 win too.
  expect choices([42], :perfect) == [2]      // 6 x 7 loses.
  expect choices([42, 42], :perfect) == [6]  // There's no win to keep.
  expect choices([42], each(Strength.sleepy, Strength.clever)) == [6]
}

test "an egg with no table crack still keeps the clever Hen from looking ahead" {
  expect choices([12, 26], :perfect) == [3]
  expect choices([12, 26], :clever) == [2, 3]
}

test "the Hen plays on when she's losing, until only primes are left" {
  strength = each(Strength.all)
  expect choices([18], strength) == [2, 3]
  expect choices([5, 7], strength).is_empty()
}

test "a perfect Hen wins every game that a full search says she can" (
  first: [SmallEgg; 3],
  seed: u32,
) {
  var worths = Worths.new(), rng = random.new(seed), nest: List<Egg> = first.map(egg => egg)
  var cracks = 0
  while choose(nest, if cracks % 2 == 0 { :perfect } else { :sleepy }, edit worths, edit rng)
      is some(crack) {
    nest = eggs.hatch(nest, crack)
    cracks += 1
  }

  if model.is_win(first.map(egg => egg)) { expect cracks % 2 == 1 }
}

// Whether the Hen ever misses the one winning crack of the egg, when she starts 30 games with it.
fn ever_misses(egg: Int, winning: Str, first_line: Str, options: Str) -> Bool {
  games = "nest {egg}\nsecond\n".repeat(30)
  printed = run_command("--seed 1 {options}", input: "{first_line}\n{games}").stdout
  expect printed.count("The Hen cracked {egg} = ") == 30
  printed.count("The Hen cracked {egg} = {winning},") < 30
}

test "the Hen that's asked for is the one that plays" with scenarios {
  (first_line, options, misses_12, misses_30) = each(
    ("opponent sleepy", "", true, true),
    ("opponent clever", "", false, true),
    ("opponent perfect", "--opponent sleepy", false, false),
    ("", "--opponent sleepy", true, true),
    ("", "--opponent clever", false, true),
    ("", "--opponent perfect", false, false),
    ("", "", false, false),
  )
  with_game(() => {
    expect ever_misses(12, "2 x 6", first_line, options) == misses_12
    expect ever_misses(30, "5 x 6", first_line, options) == misses_30
  })
}

// The lines that have the Hen start on each of the nests.
fn going_second(nests: [Str]) -> List<Text> { nests.map(nest => "nest {nest}\nsecond") }

test "the perfect Hen wins by a table crack when she can" with scenarios {
  with_game(() => {
    lines = going_second(["56", "64", "100", "120", "144"])
    expect output(lines) == """
        Nest: (56)
      Your turn.
        Nest: (56)
      The Hen cracked 56 = 7 x 8, and out came 8 and 9.
        Nest: (8) (9)
      Your turn.
        Nest: (64)
      Your turn.
        Nest: (64)
      The Hen cracked 64 = 8 x 8, and out came 9 and 9.
        Nest: (9) (9)
      Your turn.
        Nest: (100)
      Your turn.
        Nest: (100)
      The Hen cracked 100 = 10 x 10, and out came 11 and 11.
        Nest: nothing to crack   primes: 11 11
      The Hen cracked the last egg and won!
      The coach spotted 1 missed win. Type review to see.
      Type again or new.
        Nest: (120)
      Your turn.
        Nest: (120)
      The Hen cracked 120 = 10 x 12, and out came 11 and 13.
        Nest: nothing to crack   primes: 11 13
      The Hen cracked the last egg and won!
      The coach spotted 1 missed win. Type review to see.
      Type again or new.
        Nest: (144)
      Your turn.
        Nest: (144)
      The Hen cracked 144 = 12 x 12, and out came 13 and 13.
        Nest: nothing to crack   primes: 13 13
      The Hen cracked the last egg and won!
      The coach spotted 1 missed win. Type review to see.
      Type again or new.
      """
  })
}

test "the perfect Hen makes a table crack when she's losing" with scenarios {
  with_game(() => {
    lines = going_second(["45", "54", "66", "9 26", "56 56"])
    expect output(lines) == """
        Nest: (45)
      Your turn.
        Nest: (45)
      The Hen cracked 45 = 5 x 9, and out came 6 and 10.
        Nest: (6) (10)
      Your turn.
        Nest: (54)
      Your turn.
        Nest: (54)
      The Hen cracked 54 = 6 x 9, and out came 7 and 10.
        Nest: (10)   primes: 7
      Your turn.
        Nest: (66)
      Your turn.
        Nest: (66)
      The Hen cracked 66 = 6 x 11, and out came 7 and 12.
        Nest: (12)   primes: 7
      Your turn.
        Nest: (9) (26)
      Your turn.
        Nest: (9) (26)
      The Hen cracked 9 = 3 x 3, and out came 4 and 4.
        Nest: (4) (4) (26)
      Your turn.
        Nest: (56) (56)
      Your turn.
        Nest: (56) (56)
      The Hen cracked 56 = 7 x 8, and out came 8 and 9.
        Nest: (8) (9) (56)
      Your turn.
      """
  })
}

test "the perfect Hen keeps a win that every table crack would lose" with scenarios {
  with_game(() => {
    expect last_output(["nest 42", "second"]).contains("The Hen cracked 42 = 2 x 21,")
    expect last_output(["nest 12 42", "2 x 6"]).contains("The Hen cracked 42 = 2 x 21,")
  })
}

test "with no table crack, the perfect Hen still wins" with scenarios {
  with_game(() => {
    lines = going_second(["52", "75", "126", "196"])
    expect output(lines) == """
        Nest: (52)
      Your turn.
        Nest: (52)
      The Hen cracked 52 = 4 x 13, and out came 5 and 14.
        Nest: (14)   primes: 5
      Your turn.
        Nest: (75)
      Your turn.
        Nest: (75)
      The Hen cracked 75 = 3 x 25, and out came 4 and 26.
        Nest: (4) (26)
      Your turn.
        Nest: (126)
      Your turn.
        Nest: (126)
      The Hen cracked 126 = 6 x 21, and out came 7 and 22.
        Nest: (22)   primes: 7
      Your turn.
        Nest: (196)
      Your turn.
        Nest: (196)
      The Hen cracked 196 = 14 x 14, and out came 15 and 15.
        Nest: (15) (15)
      Your turn.
      """
  })
}

test "the sleepy Hen makes a table crack, on whichever egg has one" with scenarios {
  with_game(() => {
    lines = going_second(["28", "96", "132", "9 26", "39 52 121", "144 169", "26"])
    expect output(lines, "--opponent sleepy") == """
        Nest: (28)
      Your turn.
        Nest: (28)
      The Hen cracked 28 = 4 x 7, and out came 5 and 8.
        Nest: (8)   primes: 5
      Your turn.
        Nest: (96)
      Your turn.
        Nest: (96)
      The Hen cracked 96 = 8 x 12, and out came 9 and 13.
        Nest: (9)   primes: 13
      Your turn.
        Nest: (132)
      Your turn.
        Nest: (132)
      The Hen cracked 132 = 11 x 12, and out came 12 and 13.
        Nest: (12)   primes: 13
      Your turn.
        Nest: (9) (26)
      Your turn.
        Nest: (9) (26)
      The Hen cracked 9 = 3 x 3, and out came 4 and 4.
        Nest: (4) (4) (26)
      Your turn.
        Nest: (39) (52) (121)
      Your turn.
        Nest: (39) (52) (121)
      The Hen cracked 121 = 11 x 11, and out came 12 and 12.
        Nest: (12) (12) (39) (52)
      Your turn.
        Nest: (144) (169)
      Your turn.
        Nest: (144) (169)
      The Hen cracked 144 = 12 x 12, and out came 13 and 13.
        Nest: (169)   primes: 13 13
      Your turn.
        Nest: (26)
      Your turn.
        Nest: (26)
      The Hen cracked 26 = 2 x 13, and out came 3 and 14.
        Nest: (14)   primes: 3
      Your turn.
      """
  })
}

test "the clever Hen makes a table crack, whether or not she looks ahead" with scenarios {
  with_game(() => {
    lines = going_second(["42", "84", "108", "25 39", "12", "4 12"])
    expect output(lines, "--opponent clever") == """
        Nest: (42)
      Your turn.
        Nest: (42)
      The Hen cracked 42 = 6 x 7, and out came 7 and 8.
        Nest: (8)   primes: 7
      Your turn.
        Nest: (84)
      Your turn.
        Nest: (84)
      The Hen cracked 84 = 7 x 12, and out came 8 and 13.
        Nest: (8)   primes: 13
      Your turn.
        Nest: (108)
      Your turn.
        Nest: (108)
      The Hen cracked 108 = 9 x 12, and out came 10 and 13.
        Nest: (10)   primes: 13
      Your turn.
        Nest: (25) (39)
      Your turn.
        Nest: (25) (39)
      The Hen cracked 25 = 5 x 5, and out came 6 and 6.
        Nest: (6) (6) (39)
      Your turn.
        Nest: (12)
      Your turn.
        Nest: (12)
      The Hen cracked 12 = 2 x 6, and out came 3 and 7.
        Nest: nothing to crack   primes: 3 7
      The Hen cracked the last egg and won!
      The coach spotted 1 missed win. Type review to see.
      Type again or new.
        Nest: (4) (12)
      Your turn.
        Nest: (4) (12)
      The Hen cracked 12 = 3 x 4, and out came 4 and 5.
        Nest: (4) (4)   primes: 5
      Your turn.
      """
  })
}

test "the Hen's first crack after a handicap is a table crack" with scenarios {
  with_game(() => {
    lines = ["nest 54", "handicap 4", "again", "again", "again"]
    expect output(lines) == """
        Nest: (54)
      Your turn.
      Go second: every first crack has a winning reply.
        Nest: (54)
      The Hen cracked 54 = 6 x 9, and out came 7 and 10.
        Nest: (10)   primes: 7
      Your turn.
        Nest: (54)
      The Hen cracked 54 = 6 x 9, and out came 7 and 10.
        Nest: (10)   primes: 7
      Your turn.
        Nest: (54)
      The Hen cracked 54 = 6 x 9, and out came 7 and 10.
        Nest: (10)   primes: 7
      Your turn.
        Nest: (54)
      The Hen cracked 54 = 6 x 9, and out came 7 and 10.
        Nest: (10)   primes: 7
      Your turn.
      """
  })
}

test "a person, a key and a mark aren't held to the tables" with scenarios {
  with_game(() => {
    lines = ["nest 56 64", "2 x 28", "undo", "28 x 2", "sheet 56 / 120", "quiz 56", "second"]
    expect output(lines) == """
        Nest: (56) (64)
      Your turn.
      You cracked 56 = 2 x 28, and out came 3 and 29.
        Nest: (64)   primes: 3 29
      The Hen cracked 64 = 8 x 8, and out came 9 and 9.
        Nest: (9) (9)   primes: 3 29
      Your turn.
      Took back 56 = 2 x 28.
        Nest: (56) (64)
      Your turn.
      You cracked 56 = 2 x 28, and out came 3 and 29.
        Nest: (64)   primes: 3 29
      The Hen cracked 64 = 8 x 8, and out came 9 and 9.
        Nest: (9) (9)   primes: 3 29
      Your turn.
      For each nest, write a winning crack, or second if there's none.
      1. (56)
      2. (120)

      Answer key
      1. 56 = 2 x 28, 56 = 4 x 14, 56 = 7 x 8
      2. 120 = 2 x 60, 120 = 4 x 30, 120 = 10 x 12
      To take it here, type quiz 56 / 120
      Question 1 of 1: (56)
      Crack an egg to win, or type second.
      Not quite: 56 = 2 x 28 wins.
      Score: 0 of 1.
      Type quiz missed to retry 1.
      Back to your game.
        Nest: (9) (9)   primes: 3 29
      Your turn.
      """
  })
}

test "a crack can be written in several ways" {
  expect parse(each("3 x 4", "3x4", " 3 * 4 ", "3 × 4", "Crack 3X4"))
    == :crack(Attempt { egg: none, a: 3, b: 4 })
  expect parse(each("12 = 3 x 4", "3x4=12")) == :crack(Attempt { egg: 12, a: 3, b: 4 })
}

test "a crack's numbers are read as they were typed" (egg: Int, a: Int, b: Int) {
  factors = "{a}{each(" x ", "X", " * ", " × ")}{b}"
  lead = each("", " ", "crack ")
  expect parse("{lead}{factors}") == :crack(Attempt { egg: none, a, b })
  expect parse("{lead}{egg} = {factors}") == :crack(Attempt { egg, a, b })
  expect parse("{lead}{factors}={egg}") == :crack(Attempt { egg, a, b })
}

test "a crack has exactly two whole factors" {
  expect parse(
    each("12", "3 4", "2 x 2 x 3", "2.5 x 4", "3 x", "12 =", "12 = 3 x 4 = 12", "crack")
  ) fails :crack
  expect parse("99999999999999999999 x 2") fails :too_long
}

test "commands and their words" {
  expect parse("") == :look
  expect parse("NEW hard") == :new(:hard)
  expect parse(each("quit", "exit", "q")) == :quit
  expect parse(each("help", "?")) == :help
  expect parse("mystery") == :mystery(none)
  expect parse("nest 12, 30 7") == :nest([12, 30, 7])
  expect parse("opponent friend") == :opponent(:friend)
  expect parse("tree 24 3") == :tree(24, 3)
  expect parse(each("tree", "tree 24 0", "tree 24 3 1")) fails :tree
  expect parse(each("nest 1", "nest -4", "nest twelve", "nest +", "nest ++4")) fails :egg
  expect parse(each("new silly", "new easy hard")) fails :level
  expect parse(each("opponent", "opponent fox")) fails :opponent
  expect parse(each("dance", "again again")) fails :unknown
}

fn complaint(line: Str) -> Text {
  _ = parse(line) catch mistake { return mistake.advice }
  "none"
}

const no_commas = "Write numbers without commas, like 2048, and put spaces between them."

test "thousands are refused wherever they stand, ahead of any other complaint" (extra: u32) {
  name = each("nest ", " NEST\t", "tree ", "tree,", "sheet ", "sheet 7 // ", "quiz/")
  before = each("", "12 ", "12,", "1 ", "egg ", "-", "99999999999999999999 ")
  after = each("", " 3", ",3", ",", " 0 0", ".", "th")
  expect complaint("{name}{before}{(1000 + Int(extra)).with_commas()}{after}") == no_commas
}

test "any other comma is as good as a space" {
  name = each("nest", "tree")
  left = each("", "1", "12", "144", "1440", "egg")
  comma = each(",", ", ", " ,", ",,")
  right = each("", "3", "30", "048", "300", "3000", "0030", "30x", "egg")
  line = "{name} {left}{comma}{right}"
  if left.to_int() is not none and comma == "," and right is "048" | "300" {
    expect complaint(line) == no_commas
  } else if complaint(line) == "none" {
    expect parse(line) == parse("{name} {left} {right}")
  } else {
    expect complaint(line) == complaint("{name} {left} {right}")
  }
}

test "only lines that list eggs complain of commas" {
  expect parse(each("2 x 1,024", "crack 2,048 = 2 x 1024")) fails :crack
  expect parse(each("handicap 1,000", "nests 1,000")) fails :unknown
  expect parse("new 1,000") fails :level
}

const too_large = "The largest egg is 999999999999."

test "an egg has at most twelve digits, however it's written" (number: u32) {
  size = each(1..=40)
  egg = "{Int(number) + 20}".repeat(size)[..size]
  written = "{each("", "+", "00000000000000000000")}{egg}"
  line = each("nest {written}", "nest 12 {written} 6", "tree {written}", "tree {written} 3")
  expect complaint(line)
    == if size > 12 { too_large } else if egg == "1" { Mistake.egg.advice } else { "none" }
}

test "the leftmost bad number decides the complaint" {
  large = each("1000000000000", "9223372036854775807", "9223372036854775808")
  bad = each("1", "0", "egg", "-{large}", "{large}x")
  name = each("nest", "tree")
  expect complaint("{name} {large} {bad}") == too_large
  expect parse("{name} {bad} {large}") fails :egg
}

test "the largest egg doesn't limit other numbers" {
  expect parse("tree 999999999999 1000000000000") == :tree(999_999_999_999, 1_000_000_000_000)
  expect parse("handicap 1000000000000") == :take_handicap(1_000_000_000_000)
  expect parse("1000000000000 x 2") == :crack(Attempt { egg: none, a: 1_000_000_000_000, b: 2 })
  expect parse("{each("tree 24", "handicap")} 99999999999999999999") fails :too_long
}

test "slashes part a sheet's nests, with or without spaces" {
  expect parse(each("sheet 12 30 / 6 6", ",sheet,12 30,/\t6, 6,"))
    == :sheet(:own([[12, 30], [6, 6]]))
  expect parse("SHEET 30,12/6 6") == :sheet(:own([[30, 12], [6, 6]]))
  expect parse(each("sheet/12", "sheet/", "sheet 12 /", "sheet 12 / , / 6")) fails :empty_nest
  expect parse(each("sheet12", "sheets 12", "/sheet 12", "look/")) fails :unknown
  expect parse("nest 12 / 6") fails :egg
}

test "a quiz or a sheet with no digit or slash names a level, or the missed questions" {
  (words, source) =
    each(("", NestSource.dealt(none)), (" Hard", :dealt(:hard)), (",missed", :missed))
  expect parse("quiz{words}") == :quiz(source)
  expect parse("sheet{words}") == :sheet(source)
  expect parse(each("quiz missed hard", "sheet easy missed", "quiz quiz")) fails :level
  expect parse(each("quiz missed 3", "sheet easy / hard")) fails :egg
}

test "the leftmost bad nest decides the complaint" {
  bad_nests = [
    ("", Mistake.empty_nest),
    ("7 2", :only_primes),
    ("7 1", :egg),
    ("hard", :egg),
    ("1000000000000 1", :too_large),
  ]
  (first, mistake) = each(bad_nests)
  expect complaint("sheet {each("", "12 /")} {first} / {each(bad_nests).0}") == mistake.advice
}

test "no line makes the parser panic" (line: Text) {
  _ = parse(line) catch _ { Command.look }
}

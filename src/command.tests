test "a crack can be written in several ways" {
  expect parse(each("3 x 4", "3x4", " 3 * 4 ", "3 × 4", "Crack 3X4"))
    == :crack(Attempt { egg: none, a: 3, b: 4 })
  expect parse(each("12 = 3 x 4", "3x4=12")) == :crack(Attempt { egg: 12, a: 3, b: 4 })
}

test "a crack's numbers are read as they were typed" (egg: Int, a: Int, b: Int) {
  factors = "{a}{each(" x ", "X", " * ", " × ")}{b}"
  lead = each("", " ", "crack ")
  expect parse("{lead}{factors}") == :crack(Attempt { egg: none, a, b })
  expect parse("{lead}{egg} = {factors}") == :crack(Attempt { egg, a, b })
  expect parse("{lead}{factors}={egg}") == :crack(Attempt { egg, a, b })
}

test "a crack has exactly two whole factors" {
  expect parse(
    each("12", "3 4", "2 x 2 x 3", "2.5 x 4", "3 x", "12 =", "12 = 3 x 4 = 12", "crack")
  ) fails :crack
  expect parse("99999999999999999999 x 2") fails :too_long
}

test "commands and their words" {
  expect parse("") == :look
  expect parse("NEW hard") == :new(:hard)
  expect parse(each("quit", "exit", "q")) == :quit
  expect parse(each("help", "?")) == :help
  expect parse("mystery") == :mystery(none)
  expect parse("nest 12, 30 7") == :nest([12, 30, 7])
  expect parse("opponent friend") == :opponent(:friend)
  expect parse("tree 24 3") == :tree(24, 3)
  expect parse(each("tree", "tree 24 0", "tree 24 3 1")) fails :tree
  expect parse(each("nest 1", "nest -4", "nest twelve")) fails :egg
  expect parse(each("new silly", "new easy hard")) fails :level
  expect parse(each("opponent", "opponent fox")) fails :opponent
  expect parse(each("dance", "again again")) fails :unknown
}

test "no line makes the parser panic" (line: Text) {
  _ = parse(line) catch _ { Command.look }
}

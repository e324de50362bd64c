// Reads what the player types.
import ./coach
import ./deal { Level }
import ./eggs { Egg }
import ./game { Attempt }
import ./players { Opponent }
import ./tree { Depth }

// Which nests a quiz or a sheet asks about.
pub type NestSource = dealt(Level?) | own(List<List<Egg>>) | missed

pub type Command =
  | crack(Attempt)
  | look
  | new(Level?)
  | mystery(Level?)
  | nest(List<Egg>)
  | again
  | second
  | opponent(Opponent)
  | ask_coach(coach.Request)
  | tree(Egg, Depth)
  | review
  | list_handicaps
  | take_handicap(Int)
  | undo
  | quiz(NestSource)
  | sheet(NestSource)
  | stop
  | rules
  | help
  | quit

pub table Mistake | advice: Str {
  unknown         | "I don't know that one. Type a crack, like 3 x 4, or help."
  crack           | "Write a crack as two whole factors, like 3 x 4 or 12 = 3 x 4."
  egg             | "An egg is a whole number from 2 up, like 12."
  comma           | "Write numbers without commas, like 2048, and put spaces between them."
  too_large       | "The largest egg is 999999999999."
  only_primes     | "Primes can't be cracked, so a nest needs some other egg too."
  empty_nest      | "Put a nest on each side of every slash."
  too_long        | "That number has more digits than I can hold."
  tree            | "Name an egg, like tree 24. To see three generations, type tree 24 3."
  handicap        | "Type handicap to see the choices, and then pick one, like handicap 1."
  level           | "The levels are easy, medium and hard."
  opponent        | "The opponents are sleepy, clever, perfect and friend."
}

pub fn parse(line: Str) -> Command {
  text = line.trim().lower_ascii()
  if text.get(0) is some('0'..='9' | '-') { return :crack(parse_attempt(text)) }

  // A slash needs no spaces, even straight after the command's name.
  opening = words_in(text.cut('/').0)
  if opening is ["quiz", ..] { return :quiz(parse_nest_source(text, "quiz")) }
  if opening is ["sheet", ..] { return :sheet(parse_nest_source(text, "sheet")) }

  words = words_in(text)
  if words is ["nest" | "tree", ..] and has_thousands_comma(text) { fail Mistake.comma }

  match words {
    [] | ["look"] | ["nest"] => :look
    ["crack", ..] => :crack(parse_attempt(text.trim_prefix("crack")))
    ["new", ..] => :new(parse_level(words[1..]))
    ["mystery", ..] => :mystery(parse_level(words[1..]))
    ["nest", ..] => :nest(words[1..].map(word => parse_egg(word)))
    ["again"] => :again
    ["second"] => :second
    ["opponent", name] => :opponent(Opponent.from_name(name) else fail Mistake.opponent)
    ["opponent", ..] => fail Mistake.opponent
    ["hint"] => :ask_coach(:hint)
    ["why"] => :ask_coach(:why)
    ["tree", egg] => :tree(parse_egg(egg), tree.usual_depth)
    ["tree", egg, depth] =>
      :tree(parse_egg(egg), Depth.of(parse_number(depth, :tree)) else fail Mistake.tree)
    ["tree", ..] => fail Mistake.tree
    ["review"] => :review
    ["handicap"] => :list_handicaps
    ["handicap", number] => :take_handicap(parse_number(number, :handicap))
    ["undo"] => :undo
    ["stop"] => :stop
    ["rules"] => :rules
    ["help" | "?"] => :help
    ["quit" | "exit" | "q"] => :quit
    else => fail Mistake.unknown
  }
}

const separators = ascii_set(" \t,")
const digits = ascii_set("0123456789")

fn words_in(text: Str) -> List<Str> {
  text.split_in(separators).filter(word => not word.is_empty())
}

// Looks for a comma with a digit just before it and exactly three just after it, as in 2,048.
fn has_thousands_comma(line: [u8]) -> Bool {
  for at in 1..line.size {
    if line[at] == ',' and digits.has(line[at - 1]) and line.skip(at + 1, digits) == at + 4 {
      return true
    }
  }

  false
}

// Reads "3 x 4", "12 = 3 x 4" or "3 x 4 = 12".
fn parse_attempt(text: Str) -> Attempt {
  plain = text.replace("×", "x").replace("*", "x")
  (product, egg): (Str, Int?) = match plain.cut('=') {
    (left, none) => (left, none)
    (left, some(right)) if left.has('x') => (left, some(parse_number(right, :crack)))
    (left, some(right)) => (right, some(parse_number(left, :crack)))
  }

  (a, some(b)) = product.cut('x') else fail Mistake.crack
  Attempt { egg, a: parse_number(a, :crack), b: parse_number(b, :crack) }
}

fn parse_number(text: Str, mistake: Mistake) -> Int {
  word = text.trim()
  if word.to_int() is some(number) { return number }
  is_digits = not word.is_empty() and word.bytes.all(byte => byte.is_digit())
  fail if is_digits { Mistake.too_long } else { mistake }
}

fn parse_egg(word: Str) -> Egg {
  // A number that's too long for an Int still comes out above the largest egg.
  number = word.trim().trim_prefix("+").bytes.parse_size_clamped() else fail Mistake.egg
  Egg.of(number) else fail if number > eggs.largest { Mistake.too_large } else { Mistake.egg }
}

fn parse_level(words: [Str]) -> Level? {
  match words {
    [] => none
    [name] => some(Level.from_name(name) else fail Mistake.level)
    else => fail Mistake.level
  }
}

// Reads what follows the command's name.
fn parse_nest_source(line: Str, name: Str) -> NestSource {
  if has_thousands_comma(line) { fail Mistake.comma }
  rest = line.trim_chars(separators).trim_prefix(name)
  if rest.bytes.any(byte => byte.is_digit() or byte == '/') {
    return :own(rest.split('/').map(text => parse_quiz_nest(text)))
  }

  words = words_in(rest)
  if words is ["missed"] { :missed } else { :dealt(parse_level(words)) }
}

fn parse_quiz_nest(text: Str) -> List<Egg> {
  nest = words_in(text).map(word => parse_egg(word))
  if nest.is_empty() { fail Mistake.empty_nest }
  if eggs.has_only_primes(nest) { fail Mistake.only_primes }
  nest
}

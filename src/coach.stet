// Hints, and the reasons behind perfect play.
import ./eggs { Crack, Egg }
import ./wording
import ./worth { Worth, Worths }

// Which egg to recommend when several have a winning crack. Either way, it gets the winning crack
// with the smallest factor.
pub type Order =
  | oldest_first    // For a game: the eggs as they were typed or dealt, and then as they hatched.
  | smallest_first  // For a quiz, whose hints, marks and answer key have to agree.

// The crack that hints, explanations, reviews and marks recommend.
pub fn advice(nest: [Egg], order: Order, edit worths: Worths) -> Crack? {
  claim (result is not none) == eggs.can_win(nest)
  claim if result is some(crack) { eggs.is_winning(nest, crack) }
  claim if order is :smallest_first and result is some(crack) { is_smallest_win(nest, crack) }

  match order {
    :oldest_first => worths.winning_cracks(nest).first()
    :smallest_first => wins_smallest_first(nest, edit worths).first()
  }
}

// Lists every winning crack once, by egg and then by smaller factor.
pub fn wins_smallest_first(nest: [Egg], edit worths: Worths) -> List<Crack> {
  claim every crack: Crack { result.has(crack) == eggs.is_winning(nest, crack) }
  claim every crack: Crack { result.count_of(crack) <= 1 }
  claim result.is_empty() == not eggs.can_win(nest)
  claim every later in 0..result.size {
    every earlier in 0..later { is_no_later(result[earlier], result[later]) }
  }

  worths.winning_cracks(nest).sorted_by(crack => (crack.egg, crack.small))
}

pub spec fn is_no_later(crack: Crack, other: Crack) -> Bool {
  crack.egg < other.egg or (crack.egg == other.egg and crack.small <= other.small)
}

pub spec fn is_smallest_win(nest: [Egg], crack: Crack) -> Bool {
  eggs.is_winning(nest, crack) and every other: Crack {
    if eggs.is_winning(nest, other) { is_no_later(crack, other) }
  }
}

// How much the student wants to be told.
pub type Request = hint | why

pub fn respond(request: Request, nest: [Egg], order: Order, edit worths: Worths) -> Text {
  match request {
    :hint => hint(nest, order, edit worths)
    :why => explain(nest, order, edit worths)
  }
}

// Gives away the egg, and leaves the factoring to the student.
fn hint(nest: [Egg], order: Order, edit worths: Worths) -> Text {
  crack = advice(nest, order, edit worths)
    else return "No crack wins against perfect play. Type why to see the reason."
  "There's a winning way to crack {crack.egg}. Type why to see it."
}

// Explains the xor of the worths as tokens that cancel in pairs, which needs no binary.
fn explain(nest: [Egg], order: Order, edit worths: Worths) -> Text {
  var lines: List<Text> = [
    "Each egg has a worth, paid in tokens of 1, 2, 4 and so on. Primes are worth 0.",
  ]

  for egg in nest.sorted().filter(egg => not eggs.is_prime(egg)) {
    value = worths.of_egg(egg)
    lines.push("  ({egg}) is worth {value}: {tokens(value)}")
  }

  left_over = tokens(worths.of_nest(nest))
  lines.push("Equal tokens cancel in pairs, which leaves {left_over}.")
  if advice(nest, order, edit worths) is some(crack) {
    small = worths.of_egg(crack.small_chick())
    large = worths.of_egg(crack.large_chick())
    lines.push(
      "Crack {wording.equation(crack)}. Its chicks {wording.chicks(crack)} are worth {small} and {large}."
    )
    lines.push(
      "That swaps {tokens(worths.of_egg(crack.egg))} for {tokens(small ^ large)}, and then nothing is left over."
    )
    lines.push("Any reply leaves a token over. Pair them up each turn, and you'll crack last.")
  } else {
    lines.push("Whatever you crack will leave a token over, and a perfect player will pair")
    lines.push("them up again each turn, and so crack last.")
  }

  lines.join("\n")
}

// Writes a worth as its powers of two, such as "[2][1]" for 3.
fn tokens(value: Worth) -> Text {
  if value == 0 { return "no tokens" }
  var text = ""
  for bit in reverse 0..64 {
    token: Worth = 1 << bit
    if (value & token) != 0 { text.add("[{token}]") }
  }

  text
}

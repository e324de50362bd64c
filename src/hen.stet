// The Hen is the computer player.
import random { Rng }
import ./eggs { Crack, Egg }
import ./worth { Worths }

pub type Strength = sleepy | clever | perfect

// A clever Hen only looks ahead once no egg that can be cracked is larger than this.
pub const clever_sight = 20

// Students know their times tables up to this one.
const last_table = 12

fn looks_ahead(strength: Strength, legal: [Crack]) -> Bool {
  match strength {
    :sleepy => false
    :clever => legal.all(crack => crack.egg <= clever_sight)
    :perfect => true
  }
}

// The limit is written out again, so that a slip in `last_table` is caught.
spec fn is_table_crack(crack: Crack) -> Bool { crack.small <= 12 and crack.large <= 12 }

// The Hen passes over a table crack only if she's perfect, her crack wins and that one wouldn't.
pub spec fn keeps_to_tables(nest: [Egg], strength: Strength, played: Crack) -> Bool {
  is_table_crack(played) or every passed: Crack {
    if nest.has(passed.egg) and is_table_crack(passed) {
      strength is :perfect and eggs.is_winning(nest, played) and not eggs.is_winning(nest, passed)
    }
  }
}

// Picks a crack from the times tables, or any of them if there's no such crack. She picks at
// random, so that a replayed nest can go another way.
fn pick(cracks: [Crack], edit rng: Rng) -> Crack? {
  from_tables = cracks.filter(crack => crack.large <= last_table)
  if from_tables.is_empty() { rng.choice(cracks) } else { rng.choice(from_tables) }
}

// Returns none if there's nothing to crack. A win that she sees comes before the times tables: with
// 42, the perfect Hen plays 2 x 21, because 6 x 7 loses.
pub fn choose(nest: [Egg], strength: Strength, edit worths: Worths, edit rng: Rng) -> Crack? {
  claim (result is not none) == any crack: Crack { nest.has(crack.egg) }
  claim if result is some(crack) { nest.has(crack.egg) }
  claim if result is some(crack) { keeps_to_tables(nest, strength, crack) }
  claim if strength is :perfect and eggs.can_win(nest) {
    result is some(crack) and eggs.is_winning(nest, crack)
  }

  // The limit is written out again, so that a slip in `clever_sight` is caught.
  spec is_in_sight = every crack: Crack {
    if nest.has(crack.egg) { crack.egg <= 20 }
  }

  claim if strength is :clever and is_in_sight and eggs.can_win(nest) {
    result is some(crack) and eggs.is_winning(nest, crack)
  }

  claim if strength is :sleepy or (strength is :clever and not is_in_sight) {
    Worths.winning_cracks never called
  }

  legal = eggs.legal_cracks(nest)
  if looks_ahead(strength, legal) {
    if pick(worths.winning_cracks(nest), edit rng) is some(crack) { return crack }
  }

  pick(legal, edit rng)
}

// The Hen is the computer player.
import random { Rng }
import ./eggs { Crack, Egg }
import ./worth { Worths }

pub type Strength = sleepy | clever | perfect

// A clever Hen only looks ahead once no egg that can be cracked is larger than this.
pub const clever_sight = 20

fn looks_ahead(strength: Strength, legal: [Crack]) -> Bool {
  match strength {
    :sleepy => false
    :clever => legal.all(crack => crack.egg <= clever_sight)
    :perfect => true
  }
}

// Returns none if there's nothing to crack. Among equally good cracks she picks at random, so that
// a replayed nest can go another way.
pub fn choose(nest: [Egg], strength: Strength, edit worths: Worths, edit rng: Rng) -> Crack? {
  claim (result is not none) == any crack: Crack { nest.has(crack.egg) }
  claim if result is some(crack) { nest.has(crack.egg) }
  claim if strength is :perfect and eggs.can_win(nest) {
    result is some(crack) and eggs.is_winning(nest, crack)
  }

  // The limit is written out again, so that a slip in `clever_sight` is caught.
  spec is_in_sight = every crack: Crack {
    if nest.has(crack.egg) { crack.egg <= 20 }
  }

  claim if strength is :clever and is_in_sight and eggs.can_win(nest) {
    result is some(crack) and eggs.is_winning(nest, crack)
  }

  claim if strength is :sleepy or (strength is :clever and not is_in_sight) {
    Worths.winning_cracks never called
  }

  legal = eggs.legal_cracks(nest)
  if looks_ahead(strength, legal) {
    if rng.choice(worths.winning_cracks(nest)) is some(crack) { return crack }
  }

  rng.choice(legal)
}

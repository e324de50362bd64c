// The rules of the game: what an egg is, how it may be cracked, and what hatches.

pub const largest = 999_999_999_999

pub type Egg = Int where 2 <= it <= largest

// No egg, whether typed, dealt or hatched, is too large to work out while the player waits. The
// limit is written out again, so that a slip in `largest` is caught.
claim every egg: Egg { egg <= 999_999_999_999 }

// An egg with two of its factors. Only this module can make one, so every crack is a legal one.
pub type Crack { pub readonly egg: Egg, pub readonly small: Int, pub readonly large: Int }
  claim 2 <= @small <= @large and @small * @large == @egg

// The factors may come in either order.
pub fn Crack.of(egg: Egg, a: Int, b: Int) -> Crack? {
  claim (result is not none) == (a > 1 and b > 1 and a * b == egg)
  claim if result is some(crack) {
    crack.egg == egg and crack.small == min(a, b) and crack.large == max(a, b)
  }

  if a < 2 or b < 2 or a.checked_mul(b) != egg { return none }
  Crack { egg, small: min(a, b), large: max(a, b) }
}

pub fn Crack.small_chick(self) -> Egg { @small + 1 }
pub fn Crack.large_chick(self) -> Egg { @large + 1 }

// Lists every way to crack the egg, by rising small factor. A prime has none.
pub fn cracks_of(egg: Egg) -> List<Crack> {
  claim every crack in result { crack.egg == egg }
  claim every crack: Crack {
    if crack.egg == egg { result.has(crack) }
  }

  claim every crack: Crack { result.count_of(crack) <= 1 }

  var cracks = List<Crack>()
  for small in 2..egg.isqrt() + 1 {
    invariant every crack: Crack {
      if crack.egg == egg and crack.small < small { cracks.has(crack) }
    }

    invariant every crack in cracks { crack.egg == egg and crack.small < small }

    if egg % small == 0 { cracks.push(Crack { egg, small, large: egg / small }) }
  }

  cracks
}

// Stops at the first factor, since every egg in the nest is tested whenever it's shown.
pub fn is_prime(egg: Egg) -> Bool {
  claim result == not any crack: Crack { crack.egg == egg }

  for small in 2..egg.isqrt() + 1 {
    invariant every crack: Crack {
      if crack.egg == egg { crack.small >= small }
    }

    if egg % small == 0 {
      prove Crack.of(egg, small, egg / small) is not none
      return false
    }
  }

  true
}

pub spec fn can_crack(nest: [Egg]) -> Bool {
  any crack: Crack { nest.has(crack.egg) }
}

pub fn has_only_primes(nest: [Egg]) -> Bool {
  claim result == not can_crack(nest)

  nest.all(egg => is_prime(egg))
}

// Lists every crack that the nest allows. Equal eggs have the same cracks, which are listed once.
pub fn legal_cracks(nest: [Egg]) -> List<Crack> {
  claim every crack: Crack { result.has(crack) == nest.has(crack.egg) }
  claim every crack: Crack { result.count_of(crack) <= 1 }

  var cracks = List<Crack>()
  for at, egg in nest {
    if not nest[..at].has(egg) { cracks.append(cracks_of(egg)) }
  }

  cracks
}

// The nest after a crack, as the rules have it.
pub spec fn hatched(nest: [Egg], crack: Crack) -> [Egg] {
  at = nest.find(crack.egg) else return nest
  nest.without(at) + [crack.small + 1, crack.large + 1]
}

pub fn hatch(nest: [Egg], crack: Crack) -> List<Egg> {
  require nest.has(crack.egg)
  claim result == hatched(nest, crack)

  // No other egg appears or goes missing, even a twin of the cracked one.
  claim every egg: Egg {
    (result + [crack.egg]).count_of(egg)
      == (nest + [crack.small + 1, crack.large + 1]).count_of(egg)
  }

  at = nest.find(crack.egg) else panic("the nest has the egg")
  var after = copy nest
  _ = after.remove(at)
  after.push(crack.small_chick())
  after.push(crack.large_chick())
  after
}

// An egg of n allows at most n - 3 more cracks, counting those of all that hatches from it.
pub spec fn most_cracks(egg: Int) -> Int { max(egg - 3, 0) }

pub spec fn most_cracks_in(nest: [Egg]) -> Int {
  claim result >= 0

  nest.sum(egg => most_cracks(egg))
}

pub proof fn chicks_are_smaller(crack: Crack) {
  claim most_cracks(crack.small + 1) + most_cracks(crack.large + 1) < most_cracks(crack.egg)
  claim crack.small + 1 <= crack.large + 1 < crack.egg
}

// Although the factors grow, each crack lowers a count that can't go below zero.
pub proof fn every_game_ends(nest: [Egg], crack: Crack) {
  require nest.has(crack.egg)
  claim most_cracks_in(hatched(nest, crack)) < most_cracks_in(nest)

  chicks_are_smaller(crack)  // The other eggs' counts don't change.
}

// Whether the player to move can force a win: some crack leaves the other player unable to. With
// nothing to crack, the other player cracked last and has won. This knows nothing of worths.
pub spec fn can_win(nest: [Egg]) -> Bool {
  decreases most_cracks_in(nest)

  any crack: Crack { nest.has(crack.egg) and not can_win(hatched(nest, crack)) }
}

pub spec fn is_winning(nest: [Egg], crack: Crack) -> Bool {
  nest.has(crack.egg) and not can_win(hatched(nest, crack))
}

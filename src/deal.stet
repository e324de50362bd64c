// Builds nests out of the times tables.
import random { Rng }
import ./eggs { Crack, Egg }
import ./worth { Worths }

pub table Level | egg_count: Int | last_table: Int {
  easy          | 2              | 5
  medium        | 3              | 9
  hard          | 4              | 12
}

// What a level promises. The numbers are written out again, so that a slip in the table is caught.
pub spec fn suits(level: Level, nest: [Egg]) -> Bool {
  match level {
    :easy => nest.size == 2 and is_from_tables(nest, 5)
    :medium => nest.size == 3 and is_from_tables(nest, 9)
    :hard => nest.size == 4 and is_from_tables(nest, 12)
  }
}

spec fn is_from_tables(nest: [Egg], last_table: Int) -> Bool {
  every egg in nest {
    nest.count_of(egg) == 1 and any crack: Crack { crack.egg == egg and crack.large <= last_table }
  }
}

// At most half of the first cracks win.
pub spec fn is_no_free_win(nest: [Egg]) -> Bool {
  legal = eggs.legal_cracks(nest)
  2 * legal.count(crack => eggs.is_winning(nest, crack)) <= legal.size
}

// Every egg is a different product from the level's tables, so that a student can crack it, and
// can't win just by copying the other player on a twin egg.
fn random_nest(level: Level, edit rng: Rng) -> List<Egg> {
  claim suits(level, result)

  var nest = List<Egg>()
  while nest.size < level.egg_count {
    invariant nest.size <= level.egg_count and is_from_tables(nest, level.last_table)

    a = rng.between(2, level.last_table)
    b = rng.between(2, level.last_table)
    prove Crack.of(a * b, a, b) is some(crack) and crack.large <= level.last_table
    nest.push_unique(a * b)
  }

  nest.sorted()
}

// Deals a nest that the first player can win, though at least half of the first cracks lose.
pub fn winnable(level: Level, edit worths: Worths, edit rng: Rng) -> List<Egg> {
  claim any crack: Crack { eggs.is_winning(result, crack) }
  claim is_no_free_win(result)
  claim suits(level, result)

  loop {
    nest = random_nest(level, edit rng)
    winning = worths.winning_cracks(nest).size
    if winning > 0 and winning <= eggs.legal_cracks(nest).size / 2 { return nest }
  }
}

// Deals a nest that's as likely to favor the second player as the first.
pub fn mystery(level: Level, edit worths: Worths, edit rng: Rng) -> List<Egg> {
  claim suits(level, result)

  if rng.chance(0.5) { return winnable(level, edit worths, edit rng) }
  loop {
    nest = random_nest(level, edit rng)
    if not worths.can_win(nest) { return nest }
  }
}

// Builds nests out of the times tables.
import random { Rng }
import ./eggs { Crack, Egg }
import ./worth { Worths }

pub table Level | egg_count: Int | last_table: Int {
  easy          | 2              | 5
  medium        | 3              | 9
  hard          | 4              | 12
}

// Every egg is a different product from the level's tables, so that a student can crack it, and
// can't win just by copying the other player on a twin egg.
fn random_nest(level: Level, edit rng: Rng) -> List<Egg> {
  var nest = List<Egg>()
  while nest.size < level.egg_count {
    nest.push_unique(rng.between(2, level.last_table) * rng.between(2, level.last_table))
  }

  nest.sorted()
}

// Deals a nest that the first player can win, though at least half of the first cracks lose.
pub fn winnable(level: Level, edit worths: Worths, edit rng: Rng) -> List<Egg> {
  claim any crack: Crack { eggs.is_winning(result, crack) }

  loop {
    nest = random_nest(level, edit rng)
    winning = worths.winning_cracks(nest).size
    if winning > 0 and winning <= eggs.legal_cracks(nest).size / 2 { return nest }
  }
}

// Deals a nest that's as likely to favor the second player as the first.
pub fn mystery(level: Level, edit worths: Worths, edit rng: Rng) -> List<Egg> {
  if rng.chance(0.5) { return winnable(level, edit worths, edit rng) }
  loop {
    nest = random_nest(level, edit rng)
    if not worths.can_win(nest) { return nest }
  }
}

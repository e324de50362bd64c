// Builds nests out of the times tables.
import random { Rng }
import ./eggs { Crack, Egg }
import ./worth { Worths }

pub table Level | egg_count: Int | last_table: Int {
  easy          | 2              | 5
  medium        | 3              | 9
  hard          | 4              | 12
}

// What a level promises. The numbers are written out again, so that a slip in the table is caught.
pub spec fn suits(level: Level, nest: [Egg]) -> Bool {
  match level {
    :easy => nest.size == 2 and is_from_tables(nest, 5)
    :medium => nest.size == 3 and is_from_tables(nest, 9)
    :hard => nest.size == 4 and is_from_tables(nest, 12)
  }
}

spec fn is_from_tables(nest: [Egg], last_table: Int) -> Bool {
  every egg in nest {
    nest.count_of(egg) == 1 and any crack: Crack { crack.egg == egg and crack.large <= last_table }
  }
}

// At most half of the first cracks win.
pub spec fn is_no_free_win(nest: [Egg]) -> Bool {
  legal = eggs.legal_cracks(nest)
  2 * legal.count(crack => eggs.is_winning(nest, crack)) <= legal.size
}

// Every egg is a different product from the level's tables, so that a student can crack it, and
// can't win just by copying the other player on a twin egg.
fn random_nest(level: Level, edit rng: Rng) -> List<Egg> {
  claim suits(level, result)
  claim result.is_sorted()

  var nest = List<Egg>()
  while nest.size < level.egg_count {
    invariant nest.size <= level.egg_count and is_from_tables(nest, level.last_table)

    a = rng.between(2, level.last_table)
    b = rng.between(2, level.last_table)
    prove Crack.of(a * b, a, b) is some(crack) and crack.large <= level.last_table
    nest.push_unique(a * b)
  }

  nest.sorted()
}

// Deals a nest that the first player can win, though at least half of the first cracks lose.
pub fn winnable(level: Level, edit worths: Worths, edit rng: Rng) -> List<Egg> {
  claim any crack: Crack { eggs.is_winning(result, crack) }
  claim is_no_free_win(result)
  claim suits(level, result)
  claim result.is_sorted()

  loop {
    nest = random_nest(level, edit rng)
    winning = worths.winning_cracks(nest).size
    if winning > 0 and winning <= eggs.legal_cracks(nest).size / 2 { return nest }
  }
}

// Deals a nest that's as likely to favor the second player as the first.
pub fn mystery(level: Level, edit worths: Worths, edit rng: Rng) -> List<Egg> {
  claim suits(level, result)

  if rng.chance(0.5) { return winnable(level, edit worths, edit rng) }
  unwinnable(level, edit worths, edit rng)
}

fn unwinnable(level: Level, edit worths: Worths, edit rng: Rng) -> List<Egg> {
  claim suits(level, result) and result.is_sorted() and not eggs.can_win(result)

  loop {
    nest = random_nest(level, edit rng)
    if not worths.can_win(nest) { return nest }
  }
}

// Ten different nests of the level: five that `new` could deal, and five that no crack wins. Their
// eggs are sorted, so two nests can't differ only in order.
pub spec fn is_fair_quiz(level: Level, nests: [List<Egg>]) -> Bool {
  nests.size == 10
    and nests.count(nest => eggs.can_win(nest)) == 5
    and are_fair_questions(level, nests)
}

spec fn are_fair_questions(level: Level, nests: [List<Egg>]) -> Bool {
  every nest in nests { nests.count_of(nest) == 1 and is_fair_question(level, nest) }
}

spec fn is_fair_question(level: Level, nest: [Egg]) -> Bool {
  suits(level, nest) and nest.is_sorted() and if eggs.can_win(nest) { is_no_free_win(nest) }
}

// There are enough nests to draw from: even the easy level has 16 of one kind and 17 of the other.
pub fn quiz(level: Level, edit worths: Worths, edit rng: Rng) -> List<List<Egg>> {
  claim is_fair_quiz(level, result)

  var nests = List<List<Egg>>()
  while nests.size < 5 {
    invariant nests.size <= 5 and nests.count(nest => eggs.can_win(nest)) == nests.size

    nests.push_unique(winnable(level, edit worths, edit rng))
  }

  while nests.size < 10 {
    invariant nests.size <= 10 and nests.count(nest => eggs.can_win(nest)) == 5
    invariant are_fair_questions(level, nests)

    nests.push_unique(unwinnable(level, edit worths, edit rng))
  }

  rng.shuffle(edit nests)
  nests
}

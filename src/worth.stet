// Sprague-Grundy values, which the game calls worths.
import ./eggs { Crack, Egg }

part proofs/worth

pub type Worth = u64

// An egg's worth is the smallest number that none of its cracks leaves.
pub spec fn worth(egg: Egg) -> Worth {
  decreases (egg, 2, 0)

  first_not_left(egg, 0)
}

// The search stops at `egg` only so that it plainly ends. `worth_is_first_gap` shows that it never
// gets that far.
spec fn first_not_left(egg: Egg, from: Worth) -> Worth {
  decreases (egg, 1, max(egg - from, 0))

  if from < egg and can_leave(egg, from) { first_not_left(egg, from + 1) } else { from }
}

pub spec fn can_leave(egg: Egg, left: Worth) -> Bool {
  decreases (egg, 0, 0)

  any crack: Crack {
    crack.egg == egg and (worth(crack.small + 1) ^ worth(crack.large + 1)) == left
  }
}

// What a crack leaves is the worth of its two chicks together.
pub spec fn left_by(crack: Crack) -> Worth { worth(crack.small + 1) ^ worth(crack.large + 1) }

// A crack swaps one egg's worth for its chicks'. It wins just when that swing is the nest's worth.
pub spec fn swing(crack: Crack) -> Worth { worth(crack.egg) ^ left_by(crack) }

pub spec fn nest_worth(nest: [Egg]) -> Worth {
  last = nest.last() else return 0
  nest_worth(nest[..nest.size - 1]) ^ worth(last)
}

// Works out worths as they're asked for, and remembers them.
pub type Worths { known: Map<Egg, Worth> }
  claim every egg, value in @known { value == worth(egg) }

pub fn Worths.new() -> Worths { Worths { known: Map() } }

pub fn Worths.of_egg(edit self, egg: Egg) -> Worth {
  claim result == worth(egg)

  if @known.get(egg) is some(value) { return value }
  cracks = eggs.cracks_of(egg)
  var left = List<Worth>()
  for at, crack in cracks {
    invariant left == cracks[..at].map(done => left_by(done))

    left.push(@left_by(crack))
  }

  prove every value: Worth { left.has(value) == can_leave(egg, value) }
  proof worth_is_first_gap(egg)
  var gap: Worth = 0
  while left.has(gap) { gap += 1 }

  @known[egg] = gap
  gap
}

pub fn Worths.left_by(edit self, crack: Crack) -> Worth {
  claim result == left_by(crack)

  @of_egg(crack.small_chick()) ^ @of_egg(crack.large_chick())
}

pub fn Worths.swing(edit self, crack: Crack) -> Worth {
  claim result == swing(crack)

  @of_egg(crack.egg) ^ @left_by(crack)
}

pub fn Worths.of_nest(edit self, nest: [Egg]) -> Worth {
  claim result == nest_worth(nest)

  var total: Worth = 0
  for egg in nest { total ^= @of_egg(egg) }

  total
}

pub fn Worths.can_win(edit self, nest: [Egg]) -> Bool {
  claim result == eggs.can_win(nest)

  proof worth_tells_who_wins(nest)
  @of_nest(nest) != 0
}

// Lists the cracks after which the other player can't force a win, in the nest's order.
pub fn Worths.winning_cracks(edit self, nest: [Egg]) -> List<Crack> {
  claim every crack: Crack { result.has(crack) == eggs.is_winning(nest, crack) }
  claim every crack: Crack { result.count_of(crack) <= 1 }
  claim result.size == eggs.legal_cracks(nest).count(crack => eggs.is_winning(nest, crack))
  claim result.is_empty() == not eggs.can_win(nest)

  total = @of_nest(nest)
  legal = eggs.legal_cracks(nest)
  var winning = List<Crack>()
  for at, crack in legal {
    invariant every other: Crack {
      winning.has(other) == (legal[..at].has(other) and eggs.is_winning(nest, other))
    }

    invariant every other: Crack { winning.count_of(other) <= legal[..at].count_of(other) }
    invariant winning.size == legal[..at].count(done => eggs.is_winning(nest, done))

    // A crack only swaps one egg's worth for its chicks', so the rest needn't be added up again.
    proof winning_crack_cancels(nest, crack)
    if @swing(crack) == total { winning.push(crack) }
  }

  winning
}

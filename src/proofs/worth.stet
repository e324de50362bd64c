// Why worths tell who wins: the Sprague-Grundy theorem, for this game.
part of worth

proof fn search_finds_first_gap(egg: Egg, from: Worth) {
  decreases max(egg - from, 0)
  claim from <= first_not_left(egg, from)
  claim every left: Worth {
    if from <= left < first_not_left(egg, from) { can_leave(egg, left) }
  }

  claim first_not_left(egg, from) >= egg or not can_leave(egg, first_not_left(egg, from))

  if from < egg and can_leave(egg, from) { search_finds_first_gap(egg, from + 1) }
}

proof fn worth_is_small(egg: Egg) {
  decreases egg
  claim worth(egg) <= eggs.most_cracks(egg)

  prove every crack: Crack {
    if crack.egg == egg { left_by(crack) < eggs.most_cracks(egg) }
  } by {
    worth_is_small(crack.small + 1)
    worth_is_small(crack.large + 1)
  }

  prove not can_leave(egg, Worth(eggs.most_cracks(egg)))

  search_finds_first_gap(egg, 0)
}

proof fn worth_is_first_gap(egg: Egg) {
  claim not can_leave(egg, worth(egg))
  claim every left: Worth {
    if left < worth(egg) { can_leave(egg, left) }
  }

  search_finds_first_gap(egg, 0)
  worth_is_small(egg)
}

pub proof fn worth_after_push(nest: [Egg], egg: Egg) {
  claim nest_worth(nest + [egg]) == nest_worth(nest) ^ worth(egg)
}

pub proof fn worth_without(nest: [Egg], at: Int) {
  require 0 <= at < nest.size
  claim nest_worth(nest.without(at)) == nest_worth(nest) ^ worth(nest[at])

  last = nest.size - 1
  if at < last {
    worth_without(nest[..last], at)
    prove nest.without(at) == nest[..last].without(at) + [nest[last]]
    worth_after_push(nest[..last].without(at), nest[last])
  }
}

proof fn worth_after_crack(nest: [Egg], crack: Crack) {
  require nest.has(crack.egg)
  claim nest_worth(eggs.hatched(nest, crack))
    == nest_worth(nest) ^ worth(crack.egg) ^ left_by(crack)

  if nest.find(crack.egg) is some(at) {
    worth_without(nest, at)
    worth_after_push(nest.without(at), crack.small + 1)
    worth_after_push(nest.without(at) + [crack.small + 1], crack.large + 1)
    prove eggs.hatched(nest, crack) == nest.without(at) + [crack.small + 1] + [crack.large + 1]
  }
}

// `(w ^ total) < w` says that w holds the highest bit of total.
proof fn some_egg_holds_top_bit(nest: [Egg], total: Worth) {
  require (nest_worth(nest) ^ total) < nest_worth(nest)
  claim any egg in nest { (worth(egg) ^ total) < worth(egg) }

  if nest.last() is some(last) {
    rest = nest[..nest.size - 1]
    if (nest_worth(rest) ^ total) < nest_worth(rest) { some_egg_holds_top_bit(rest, total) }
  }
}

proof fn can_be_balanced(nest: [Egg]) {
  require nest_worth(nest) != 0
  claim any crack: Crack {
    nest.has(crack.egg) and nest_worth(eggs.hatched(nest, crack)) == 0
  }

  total = nest_worth(nest)
  some_egg_holds_top_bit(nest, total)
  if nest.first_where(egg => (worth(egg) ^ total) < worth(egg)) is some(egg) {
    worth_is_first_gap(egg)
    prove can_leave(egg, worth(egg) ^ total)
    prove every crack: Crack {
      if crack.egg == egg and left_by(crack) == worth(egg) ^ total {
        nest_worth(eggs.hatched(nest, crack)) == 0
      }
    } by {
      worth_after_crack(nest, crack)
    }
  }
}

proof fn crack_changes_worth(nest: [Egg], crack: Crack) {
  require nest.has(crack.egg)
  claim nest_worth(eggs.hatched(nest, crack)) != nest_worth(nest)

  worth_after_crack(nest, crack)
  worth_is_first_gap(crack.egg)
  prove left_by(crack) != worth(crack.egg)
}

proof fn worth_tells_who_wins(nest: [Egg]) {
  decreases eggs.most_cracks_in(nest)
  claim eggs.can_win(nest) == (nest_worth(nest) != 0)

  // Every crack changes the nest's worth, and the theorem holds for the nest that it leaves.
  prove every crack: Crack {
    if nest.has(crack.egg) {
      nest_worth(eggs.hatched(nest, crack)) != nest_worth(nest)
        and eggs.can_win(eggs.hatched(nest, crack)) == (nest_worth(eggs.hatched(nest, crack)) != 0)
    }
  } by {
    eggs.every_game_ends(nest, crack)  // This is why the induction is sound.
    worth_tells_who_wins(eggs.hatched(nest, crack))
    crack_changes_worth(nest, crack)
  }

  if nest_worth(nest) != 0 { can_be_balanced(nest) }
}

pub proof fn winning_crack_cancels(nest: [Egg], crack: Crack) {
  require nest.has(crack.egg)
  claim eggs.is_winning(nest, crack) == (swing(crack) == nest_worth(nest))

  worth_after_crack(nest, crack)
  worth_tells_who_wins(eggs.hatched(nest, crack))
}

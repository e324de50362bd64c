// Why a tally of one nest gives the odds of another that differs by an egg.
part of handicap

proof fn order_is_ignored(a: [Crack], b: [Crack], swing: Worth) {
  require every crack: Crack { a.count_of(crack) == b.count_of(crack) }
  claim a.size == b.size and count_swings(a, swing) == count_swings(b, swing)

  prove is_permutation(a, b)
}

proof fn swings_give_odds(odds: Odds, nest: [Egg], cracks: [Crack]) {
  require are_first_cracks(cracks, nest)
  require odds.legal == cracks.size and odds.winning == count_swings(cracks, worth.nest_worth(nest))
  claim odds.are_true_of(nest)
  claim (odds.winning > 0) == eggs.can_win(nest)

  total = worth.nest_worth(nest)
  prove every crack: Crack { cracks.has(crack) == nest.has(crack.egg) }
  prove every crack: Crack {
    if nest.has(crack.egg) {
      eggs.is_winning(nest, crack) == (worth.swing(crack) == total)
    }
  } by {
    worth.winning_crack_cancels(nest, crack)
  }

  prove every legal: List<Crack> {
    if are_first_cracks(legal, nest) {
      odds.legal == legal.size
        and odds.winning == legal.count(crack => eggs.is_winning(nest, crack))
    }
  } by {
    order_is_ignored(legal, cracks, total)
    prove every crack in legal { nest.has(crack.egg) }
    count_same(legal, crack => worth.swing(crack) == total, crack => eggs.is_winning(nest, crack))
  }
}

proof fn odds_with_egg(odds: Odds, tally: Tally, own: Tally, egg: Egg) {
  require own.nest == [egg]

  spec total = tally.total ^ own.total
  spec is_new = not tally.nest.has(egg)

  require odds.legal == tally.cracks.size + if is_new { own.cracks.size } else { 0 }
  require odds.winning == tally.with_swing(total) + if is_new { own.with_swing(total) } else { 0 }

  claim odds.are_true_of(tally.nest + [egg])
  claim (odds.winning > 0) == eggs.can_win(tally.nest + [egg])

  worth.worth_after_push([], egg)
  worth.worth_after_push(tally.nest, egg)
  if is_new {
    swings_give_odds(odds, tally.nest + [egg], tally.cracks + own.cracks)
  } else {
    swings_give_odds(odds, tally.nest + [egg], tally.cracks)
  }
}

proof fn odds_without_egg(odds: Odds, tally: Tally, own: Tally, egg: Egg) {
  require own.nest == [egg] and tally.nest.has(egg)

  spec total = tally.total ^ own.total
  spec has_twin = tally.nest.count_of(egg) > 1
  spec rest = Change.remove(egg).after(tally.nest)

  require odds.legal == tally.cracks.size - if has_twin { 0 } else { own.cracks.size }
  require odds.winning == tally.with_swing(total) - if has_twin { 0 } else { own.with_swing(total) }

  claim odds.are_true_of(rest)
  claim (odds.winning > 0) == eggs.can_win(rest)

  worth.worth_after_push([], egg)
  if tally.nest.find(egg) is some(at) { worth.worth_without(tally.nest, at) }
  prove worth.nest_worth(rest) == total
  prove every other: Egg {
    rest.count_of(other) == tally.nest.count_of(other) - Int(other == egg)
  }

  prove every other: Egg {
    rest.has(other) == (tally.nest.has(other) and (other != egg or has_twin))
  }

  if has_twin {
    swings_give_odds(odds, rest, tally.cracks)
  } else {
    others = tally.cracks.filter(crack => crack.egg != egg)
    prove are_first_cracks(others, rest)
    order_is_ignored(tally.cracks, others + own.cracks, total)
    count_join(others, own.cracks, crack => worth.swing(crack) == total)
    prove tally.with_swing(total) == count_swings(tally.cracks, total)
    prove own.with_swing(total) == count_swings(own.cracks, total)
    prove odds.winning == count_swings(others, total)
    swings_give_odds(odds, rest, others)
  }
}

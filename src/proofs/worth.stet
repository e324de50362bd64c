// Why worths tell who wins: the Sprague-Grundy theorem, for this game.
part of worth

proof fn search_finds_first_gap(egg: Egg, from: Worth) {
  decreases max(egg - from, 0)
  claim from <= first_not_left(egg, from)
  claim every left: Worth {
    if from <= left < first_not_left(egg, from) { can_leave(egg, left) }
  }

  claim first_not_left(egg, from) >= egg or not can_leave(egg, first_not_left(egg, from))

  if from < egg and can_leave(egg, from) { search_finds_first_gap(egg, from + 1) }
}

proof fn xor_is_at_most_sum(a: Worth, b: Worth) { claim (a ^ b) <= a + b }

proof fn worth_is_small(egg: Egg) {
  decreases egg
  claim worth(egg) <= eggs.most_cracks(egg)

  prove every crack: Crack {
    if crack.egg == egg { left_by(crack) < eggs.most_cracks(egg) }
  } by {
    eggs.chicks_are_smaller(crack)
    worth_is_small(crack.small + 1)
    worth_is_small(crack.large + 1)
    xor_is_at_most_sum(worth(crack.small + 1), worth(crack.large + 1))
  }

  prove not can_leave(egg, Worth(eggs.most_cracks(egg)))

  search_finds_first_gap(egg, 0)
}

proof fn worth_is_first_gap(egg: Egg) {
  claim not can_leave(egg, worth(egg))
  claim every left: Worth {
    if left < worth(egg) { can_leave(egg, left) }
  }

  search_finds_first_gap(egg, 0)
  worth_is_small(egg)
}

// A handicap is a small change to a nest that favors one player, its beneficiary.
import ./eggs { Crack, Egg }
import ./worth { Worth, Worths }

part proofs/handicap

pub type Change = remove(Egg) | add(Egg) | go_second

// The two nests differ by just this change, and have as many as each other of every other egg.
pub spec fn Change.leads(self, from: [Egg], to: [Egg]) -> Bool {
  match self {
    :remove(egg) => is_permutation(to + [egg], from)
    :add(egg) => is_permutation(to, from + [egg])
    :go_second => to == from
  }
}

spec fn Change.after(self, nest: [Egg]) -> [Egg] {
  claim @leads(nest, result) or (self is :remove(egg) and not nest.has(egg))

  match self {
    :remove(egg) => if nest.find(egg) is some(at) { nest.without(at) } else { nest }
    :add(egg) => nest + [egg]
    :go_second => nest
  }
}

// How many of a nest's first cracks win.
data Odds { winning: Size, legal: Size }

fn Odds.improve_on(self, now: Odds) -> Bool {
  @winning > 0 and (now.winning == 0 or @winning * now.legal > now.winning * @legal)
}

// The list has each crack that the nest allows, just once, in any order.
spec fn are_first_cracks(cracks: [Crack], nest: [Egg]) -> Bool {
  every crack: Crack { cracks.count_of(crack) == Int(nest.has(crack.egg)) }
}

spec fn Odds.are_true_of(self, nest: [Egg]) -> Bool {
  every legal: List<Crack> {
    if are_first_cracks(legal, nest) {
      @legal == legal.size and @winning == legal.count(crack => eggs.is_winning(nest, crack))
    }
  }
}

// The smallest eggs that are worth 1, 2 and 3.
const spare_eggs: List<Egg> = [4, 12, 30]

// A crowded nest has an offer for about every other egg, so they share the nest that they change.
pub type Offer { pub readonly change: Change, from: Frozen<List<Egg>>, odds: Odds }
  // The player who takes an offer can force a win.
  claim eggs.can_win(@change.after(@from.value)) == (@change is not :go_second)

pub spec fn Offer.nest(self) -> [Egg] { @change.after(@from.value) }

pub fn Offer.make_nest(self) -> List<Egg> {
  claim result == @nest()

  var nest = copy @from.value
  match @change {
    :remove(egg) => _ = nest.remove(nest.find(egg) else panic("only an egg in the nest is removed"))
    :add(egg) => nest.push(egg)
    :go_second => {}
  }

  nest
}

// Lists the changes that give the player to move a win, or a larger share of winning cracks than
// they have now.
pub fn offers(nest: [Egg], edit worths: Worths) -> List<Offer> {
  claim every offer in result { offer.change.leads(nest, offer.nest()) }
  claim eggs.can_win(nest) or result.any(offer => offer.change is :go_second)
  claim every offer in result { offer.odds.are_true_of(offer.nest()) }

  from = Frozen.of(copy nest)
  tally = Tally.of(nest, edit worths)
  now = tally.odds()
  var found = List<Offer>()
  for egg in removable_eggs(nest) {
    odds = tally.odds_without(egg, edit worths)
    if odds.improve_on(now) { found.push(Offer { change: :remove(egg), from, odds }) }
  }

  for egg in spare_eggs {
    invariant every offer in found { offer.change.leads(nest, offer.nest()) }
    invariant every offer in found { offer.odds.are_true_of(offer.nest()) }

    odds = tally.odds_with(egg, edit worths)
    if odds.improve_on(now) { found.push(Offer { change: :add(egg), from, odds }) }
  }

  if now.winning == 0 { found.push(Offer { change: :go_second, from, odds: now }) }
  found
}

// A nest's first cracks, counted by their swings. That gives the odds after any change, without
// factoring the other eggs again.
type Tally {
  nest: List<Egg>,
  total: Worth,
  legal: Size,
  by_swing: Map<Worth, Int>,
  cracks: ProofOnly<List<Crack>>,  // What was counted. Only the claims need it.
}
  claim @total == worth.nest_worth(@nest) and are_first_cracks(@cracks, @nest)
  claim @legal == @cracks.size
  claim every swing: Worth {
    (@by_swing.get(swing) else 0) == count_swings(@cracks, swing)
  }

spec fn count_swings(cracks: [Crack], swing: Worth) -> Int {
  cracks.count(crack => worth.swing(crack) == swing)
}

fn Tally.of(nest: [Egg], edit worths: Worths) -> Tally {
  claim result.nest == nest

  cracks = eggs.legal_cracks(nest)
  var by_swing = Map<Worth, Int>()
  for at, crack in cracks {
    invariant every swing: Worth {
      (by_swing.get(swing) else 0) == count_swings(cracks[..at], swing)
    }

    by_swing.increment(worths.swing(crack))
  }

  Tally {
    nest,
    total: worths.of_nest(nest),
    legal: cracks.size,
    by_swing,
    cracks: proof_only(cracks),
  }
}

fn Tally.with_swing(self, swing: Worth) -> Int { @by_swing.get(swing) else 0 }

fn Tally.odds(self) -> Odds {
  claim (result.winning > 0) == eggs.can_win(@nest)
  claim result.are_true_of(@nest)

  odds = Odds { winning: @with_swing(@total), legal: @legal }
  proof swings_give_odds(odds, @nest, @cracks)
  odds
}

// The odds once the egg is put in. Its cracks come with it, unless a twin has them already.
fn Tally.odds_with(self, egg: Egg, edit worths: Worths) -> Odds {
  claim (result.winning > 0) == eggs.can_win(Change.add(egg).after(@nest))
  claim result.are_true_of(Change.add(egg).after(@nest))

  own = Tally.of([egg], edit worths)
  total = @total ^ own.total
  var odds = Odds { winning: @with_swing(total), legal: @legal }
  if not @nest.has(egg) {
    odds.winning += own.with_swing(total)
    odds.legal += own.legal
  }

  proof odds_with_egg(odds, self, own, egg)
  odds
}

// The odds once the egg is taken out. Its cracks go with it, unless a twin still has them.
fn Tally.odds_without(self, egg: Egg, edit worths: Worths) -> Odds {
  proved require @nest.has(egg)
  claim (result.winning > 0) == eggs.can_win(Change.remove(egg).after(@nest))
  claim result.are_true_of(Change.remove(egg).after(@nest))

  own = Tally.of([egg], edit worths)
  total = @total ^ own.total
  var odds = Odds { winning: @with_swing(total), legal: @legal }
  if @nest.count(other => other == egg) == 1 {
    odds.winning -= own.with_swing(total)
    odds.legal -= own.legal
  }

  proof odds_without_egg(odds, self, own, egg)
  odds
}

// Lists each egg that can be cracked once, from the smallest up.
fn removable_eggs(nest: [Egg]) -> List<Egg> {
  claim every egg in result { nest.has(egg) }

  var whole = nest.filter(egg => not eggs.is_prime(egg)).sorted()
  whole.dedup()
  whole
}

pub fn Offer.describe(self) -> Text {
  claim match @change {
    :remove(egg) => result.starts_with("Take out ({egg})")
    :add(egg) => result.starts_with("Put in ({egg})")
    :go_second => result.starts_with("Go second")
  }

  chances = "{@odds.winning} of {@odds.legal.with_noun("first crack")} will win"
  match @change {
    :remove(egg) => "Take out ({egg}): {chances}."
    :add(egg) => "Put in ({egg}): {chances}."
    :go_second => "Go second: every first crack has a winning reply."
  }
}

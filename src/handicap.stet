// A handicap is a small change to a nest that favors one player, its beneficiary.
import ./eggs { Crack, Egg }
import ./worth { Worth, Worths }

part proofs/handicap

pub type Change = remove(Egg) | add(Egg) | go_second

// The two nests differ by just this change, and have as many as each other of every other egg.
pub spec fn Change.leads(self, from: [Egg], to: [Egg]) -> Bool {
  match self {
    :remove(egg) => is_permutation(to + [egg], from)
    :add(egg) => is_permutation(to, from + [egg])
    :go_second => to == from
  }
}

spec fn Change.after(self, nest: [Egg]) -> [Egg] {
  claim @leads(nest, result) or (self is :remove(egg) and not nest.has(egg))

  match self {
    :remove(egg) => if nest.find(egg) is some(at) { nest.without(at) } else { nest }
    :add(egg) => nest + [egg]
    :go_second => nest
  }
}

// How many of a nest's first cracks win.
data Odds { winning: Size, legal: Size }

// The list has each crack that the nest allows, just once, in any order.
spec fn are_first_cracks(cracks: [Crack], nest: [Egg]) -> Bool {
  every crack: Crack { cracks.count_of(crack) == Int(nest.has(crack.egg)) }
}

spec fn Odds.are_true_of(self, nest: [Egg]) -> Bool {
  every legal: List<Crack> {
    if are_first_cracks(legal, nest) {
      @legal == legal.size and @winning == legal.count(crack => eggs.is_winning(nest, crack))
    }
  }
}

// The smallest eggs that are worth 1, 2 and 3.
const spare_eggs: List<Egg> = [4, 12, 30]

// A crowded nest has an offer for about every other egg, so they share the nest that they change.
pub type Offer { pub readonly change: Change, from: Frozen<List<Egg>>, odds: Odds }
  // The player who takes an offer can force a win.
  claim eggs.can_win(@change.after(@from.value)) == (@change is not :go_second)

pub spec fn Offer.nest(self) -> [Egg] { @change.after(@from.value) }

pub fn Offer.make_nest(self) -> List<Egg> {
  claim result == @nest()

  var nest = copy @from.value
  match @change {
    :remove(egg) => _ = nest.remove(nest.find(egg) else panic("only an egg in the nest is removed"))
    :add(egg) => nest.push(egg)
    :go_second => {}
  }

  nest
}

// Lists the changes that give the player to move a win, or a larger share of winning cracks than
// they have now.
pub fn offers(nest: [Egg], edit worths: Worths) -> List<Offer> {
  claim every offer in result { offer.change.leads(nest, offer.nest()) }
  claim eggs.can_win(nest) or result.any(offer => offer.change is :go_second)
  claim every offer in result { offer.odds.are_true_of(offer.nest()) }

  from = Frozen.of(copy nest)
  tally = Tally.of(nest, edit worths)
  now = tally.odds()
  var found = List<Offer>()
  for change in egg_changes(nest) {
    invariant every offer in found { offer.change.leads(nest, offer.nest()) }
    invariant every offer in found { offer.odds.are_true_of(offer.nest()) }

    then = tally.odds_after(change, edit worths)
    is_better = now.winning == 0 or then.winning * now.legal > now.winning * then.legal
    if then.winning > 0 and is_better { found.push(Offer { change, from, odds: then }) }
  }

  if now.winning == 0 { found.push(Offer { change: :go_second, from, odds: now }) }
  found
}

// A nest's first cracks, counted by their swings. That gives the odds after any change, without
// factoring the other eggs again.
type Tally { nest: List<Egg>, total: Worth, cracks: List<Crack>, by_swing: Map<Worth, Int> }
  claim @total == worth.nest_worth(@nest) and are_first_cracks(@cracks, @nest)
  claim every swing: Worth {
    (@by_swing.get(swing) else 0) == count_swings(@cracks, swing)
  }

spec fn count_swings(cracks: [Crack], swing: Worth) -> Int {
  cracks.count(crack => worth.swing(crack) == swing)
}

fn Tally.of(nest: [Egg], edit worths: Worths) -> Tally {
  claim result.nest == nest

  cracks = eggs.legal_cracks(nest)
  var by_swing = Map<Worth, Int>()
  for at, crack in cracks {
    invariant every swing: Worth {
      (by_swing.get(swing) else 0) == count_swings(cracks[..at], swing)
    }

    by_swing.increment(worths.swing(crack))
  }

  Tally { nest, total: worths.of_nest(nest), cracks, by_swing }
}

fn Tally.with_swing(self, swing: Worth) -> Int { @by_swing.get(swing) else 0 }

fn Tally.odds(self) -> Odds {
  claim (result.winning > 0) == eggs.can_win(@nest)
  claim result.are_true_of(@nest)

  odds = Odds { winning: @with_swing(@total), legal: @cracks.size }
  proof swings_give_odds(odds, @nest, @cracks)
  odds
}

fn Tally.odds_after(self, change: Change, edit worths: Worths) -> Odds {
  proved require if change is :remove(egg) { @nest.has(egg) }
  claim (result.winning > 0) == eggs.can_win(change.after(@nest))
  claim result.are_true_of(change.after(@nest))

  // The egg's own cracks go or come with it, unless a twin has them too.
  (egg, sign) = match change {
    :remove(egg) => (egg, if @nest.count(other => other == egg) > 1 { 0 } else { -1 })
    :add(egg) => (egg, if @nest.has(egg) { 0 } else { 1 })
    :go_second => return @odds()
  }

  own = Tally.of([egg], edit worths)
  total = @total ^ own.total
  odds = Odds {
    winning: @with_swing(total) + sign * own.with_swing(total),
    legal: @cracks.size + sign * own.cracks.size,
  }

  if change is :add(_) {
    proof odds_with_egg(odds, self, own, egg)
  } else {
    proof odds_without_egg(odds, self, own, egg)
  }

  odds
}

fn egg_changes(nest: [Egg]) -> List<Change> {
  claim every change in result {
    if change is :remove(egg) { nest.has(egg) }
  }

  var whole = nest.filter(egg => not eggs.is_prime(egg)).sorted()
  whole.dedup()
  whole.map(egg => Change.remove(egg)) + spare_eggs.map(egg => Change.add(egg))
}

pub fn Offer.describe(self) -> Text {
  claim match @change {
    :remove(egg) => result.starts_with("Take out ({egg})")
    :add(egg) => result.starts_with("Put in ({egg})")
    :go_second => result.starts_with("Go second")
  }

  chances = "{@odds.winning} of {@odds.legal.with_noun("first crack")} will win"
  match @change {
    :remove(egg) => "Take out ({egg}): {chances}."
    :add(egg) => "Put in ({egg}): {chances}."
    :go_second => "Go second: every first crack has a winning reply."
  }
}

// Small changes to a nest that tilt it toward one player.
import ./eggs { Egg }
import ./worth { Worths }

pub type Change = remove(Egg) | add(Egg) | go_second

// The two nests differ by just this change, and have as many as each other of every other egg.
pub spec fn Change.leads(self, from: [Egg], to: [Egg]) -> Bool {
  match self {
    :remove(egg) => is_permutation(to + [egg], from)
    :add(egg) => is_permutation(to, from + [egg])
    :go_second => to == from
  }
}

// How many of a nest's first cracks win.
data Odds { winning: Size, legal: Size }

spec fn Odds.are_true_of(self, nest: [Egg]) -> Bool {
  legal = eggs.legal_cracks(nest)
  @legal == legal.size and @winning == legal.count(crack => eggs.is_winning(nest, crack))
}

// The smallest eggs that are worth 1, 2 and 3.
const spare_eggs: List<Egg> = [4, 12, 30]

pub type Offer { pub readonly change: Change, pub readonly nest: List<Egg>, odds: Odds }
  // The player who takes an offer can force a win.
  claim eggs.can_win(@nest) == (@change is not :go_second)

// Lists the changes that give the player to move a win, or a larger share of winning cracks than
// they have now.
pub fn offers(nest: [Egg], edit worths: Worths) -> List<Offer> {
  claim every offer in result { offer.change.leads(nest, offer.nest) }
  claim eggs.can_win(nest) or result.any(offer => offer.change is :go_second)
  claim every offer in result { offer.odds.are_true_of(offer.nest) }

  now = odds(nest, edit worths)
  var found = List<Offer>()
  for change in egg_changes(nest) {
    changed = change.applied_to(nest)
    then = odds(changed, edit worths)
    is_better = now.winning == 0 or then.winning * now.legal > now.winning * then.legal
    if then.winning > 0 and is_better { found.push(Offer { change, nest: changed, odds: then }) }
  }

  if now.winning == 0 { found.push(Offer { change: :go_second, nest, odds: now }) }
  found
}

fn odds(nest: [Egg], edit worths: Worths) -> Odds {
  claim (result.winning > 0) == eggs.can_win(nest)
  claim result.are_true_of(nest)

  Odds { winning: worths.winning_cracks(nest).size, legal: eggs.legal_cracks(nest).size }
}

fn egg_changes(nest: [Egg]) -> List<Change> {
  var whole = nest.filter(egg => not eggs.is_prime(egg)).sorted()
  whole.dedup()
  whole.map(egg => Change.remove(egg)) + spare_eggs.map(egg => Change.add(egg))
}

fn Change.applied_to(self, nest: [Egg]) -> List<Egg> {
  claim @leads(nest, result)

  var changed = copy nest
  match self {
    :remove(egg) =>
      _ = changed.remove(nest.find(egg) else panic("only an egg in the nest is removed"))
    :add(egg) => changed.push(egg)
    :go_second => {}
  }

  changed
}

pub fn Offer.describe(self) -> Text {
  claim match @change {
    :remove(egg) => result.starts_with("Take out ({egg})")
    :add(egg) => result.starts_with("Put in ({egg})")
    :go_second => result.starts_with("Go second")
  }

  chances = "{@odds.winning} of {@odds.legal.with_noun("first crack")} will win"
  match @change {
    :remove(egg) => "Take out ({egg}): {chances}."
    :add(egg) => "Put in ({egg}): {chances}."
    :go_second => "Go second: every first crack has a winning reply."
  }
}

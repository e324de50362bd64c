// One duel: whose turn it is, what has been cracked so far, and who has won.
import ./eggs { Crack, Egg }

// The student sits in seat one, and the computer or a friend in seat two.
pub type Seat = one | two

pub table Seat.other(self) -> Seat {
  :one => :two
  :two => :one
}

claim every seat: Seat { seat.other() != seat }

// A crack that was played, with the nest as it stood before it.
pub data Turn { seat: Seat, nest: List<Egg>, crack: Crack }

pub type Game {
  pub readonly nest: List<Egg>,
  pub readonly to_move: Seat,
  pub readonly turns: List<Turn>,
}
  // Each turn cracked an egg that was in the nest, and handed what hatched to the other player.
  claim every turn in @turns { turn.nest.has(turn.crack.egg) }
  claim every at in 1..@turns.size { leads_to(@turns[at - 1], @turns[at].nest, @turns[at].seat) }
  claim if @turns.last() is some(last) { leads_to(last, @nest, @to_move) }

spec fn leads_to(turn: Turn, nest: [Egg], to_move: Seat) -> Bool {
  nest == eggs.hatched(turn.nest, turn.crack) and to_move != turn.seat
}

pub fn Game.new(nest: [Egg], starter: Seat) -> Game {
  claim result.nest == nest and result.to_move == starter and result.turns.is_empty()
  claim result.first_nest() == nest

  Game { nest, to_move: starter, turns: [] }
}

pub fn Game.first_nest(self) -> List<Egg> {
  if @turns.first() is some(first) { first.nest } else { @nest }
}

pub fn Game.play(edit self, crack: Crack) {
  proved require @nest.has(crack.egg)
  claim @nest == eggs.hatched(old @nest, crack) and @to_move != old @to_move
  claim @turns == old @turns + [Turn { seat: old @to_move, nest: old @nest, crack }]
  claim @first_nest() == (old self).first_nest()

  @turns.push(Turn { seat: @to_move, nest: @nest, crack })
  @nest = eggs.hatch(@nest, crack)
  @to_move = @to_move.other()
}

// Takes back the turn at that position, and all those after it.
pub fn Game.rewind(edit self, at: Int) {
  require 0 <= at < @turns.size
  claim @turns == (old @turns)[..at]
  claim @nest == (old @turns)[at].nest and @to_move == (old @turns)[at].seat
  claim @first_nest() == (old self).first_nest()

  @nest = @turns[at].nest
  @to_move = @turns[at].seat
  @turns.truncate(at)
}

// Whether that player can force a win from here, whoever is to move.
pub spec fn Game.favors(self, seat: Seat) -> Bool { eggs.can_win(@nest) == (@to_move == seat) }

// Returns none while there's still an egg to crack.
pub fn Game.winner(self) -> Seat? {
  claim (result is none) == any crack: Crack { @nest.has(crack.egg) }
  claim if result is some(seat) and @turns.last() is some(last) { seat == last.seat }

  if eggs.has_only_primes(@nest) { @to_move.other() } else { none }
}

// What a player asks to crack. They needn't name the egg, since the factors say which it is.
pub data Attempt { egg: Int?, a: Int, b: Int }

pub type Foul =
  | too_large
  | wrong_product(product: Int, egg: Int)
  | no_such_egg(Int)
  | prime(Int)
  | small_factor

pub fn referee(nest: [Egg], attempt: Attempt) -> Crack {
  spec exact = attempt.a * attempt.b
  claim succeeds
    == (attempt.a > 1
      and attempt.b > 1
      and (attempt.egg is none or attempt.egg == exact)
      and any egg in nest { egg == exact })
  claim if succeeds {
    nest.has(result.egg) and result.egg == exact and result.small == min(attempt.a, attempt.b)
  }

  product = attempt.a.checked_mul(attempt.b) else fail Foul.too_large
  if attempt.egg is some(named) and named != product { fail Foul.wrong_product(product, named) }
  egg = nest.first_where(egg => egg == product) else fail Foul.no_such_egg(product)
  Crack.of(egg, attempt.a, attempt.b) else {
    fail if eggs.is_prime(egg) { Foul.prime(egg) } else { Foul.small_factor }
  }
}

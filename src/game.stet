// One duel: whose turn it is, what has been cracked so far, and who has won.
import ./eggs { Crack, Egg }

// The student sits in seat one, and the computer or a friend in seat two.
pub type Seat = one | two

pub table Seat.other(self) -> Seat {
  :one => :two
  :two => :one
}

// A crack that was played, with the nest as it stood before it.
pub data Turn { seat: Seat, nest: List<Egg>, crack: Crack }

pub type Game {
  pub readonly nest: List<Egg>,
  pub readonly to_move: Seat,
  pub readonly turns: List<Turn>,
}
  // Each turn cracked an egg that was in the nest, and handed what hatched to the other player.
  claim every turn in @turns { turn.nest.has(turn.crack.egg) }
  claim every at in 1..@turns.size { leads_to(@turns[at - 1], @turns[at].nest, @turns[at].seat) }
  claim if @turns.last() is some(last) { leads_to(last, @nest, @to_move) }

spec fn leads_to(turn: Turn, nest: [Egg], to_move: Seat) -> Bool {
  nest == eggs.hatched(turn.nest, turn.crack) and to_move != turn.seat
}

pub fn Game.new(nest: [Egg], starter: Seat) -> Game {
  claim result.nest == nest and result.to_move == starter and result.turns.is_empty()

  Game { nest, to_move: starter, turns: [] }
}

pub fn Game.first_nest(self) -> List<Egg> {
  if @turns.first() is some(first) { first.nest } else { @nest }
}

pub fn Game.starter(self) -> Seat { @turns.first()?.seat else @to_move }

pub fn Game.play(edit self, crack: Crack) {
  proved require @nest.has(crack.egg)
  claim @nest == eggs.hatched(old @nest, crack) and @to_move != old @to_move
  claim @turns == old @turns + [Turn { seat: old @to_move, nest: old @nest, crack }]

  @turns.push(Turn { seat: @to_move, nest: @nest, crack })
  @nest = eggs.hatch(@nest, crack)
  @to_move = @to_move.other()
}

// Returns none while there's still an egg to crack.
pub fn Game.winner(self) -> Seat? {
  claim (result is none) == any crack: Crack { @nest.has(crack.egg) }
  claim if result is some(seat) and @turns.last() is some(last) { seat == last.seat }

  if eggs.legal_cracks(@nest).first() is none { @to_move.other() } else { none }
}

// The terms in which a Session's claims say what each command does. None of this runs.
part of session

// What holds between any two commands. It isn't a claim on the type, because the Hen's reply is
// made by a method that's called when it's her turn.
pub spec fn Session.is_in_order(self) -> Bool {
  // Nobody wins without a crack, and a person is never asked to crack for the Hen.
  eggs.can_crack(@game.first_nest())
    and not (is_hens(@game.to_move, @opponent) and eggs.can_crack(@game.nest))
    and every turn in @game.turns { turn.seat is :one or is_up_to_strength(turn, @opponent) }
    and if @in_force is some(taken) {
      taken.offer.nest() == @game.first_nest() and not is_hens(taken.beneficiary, @opponent)
    }
    and if @listed is some(listing) {
      not is_hens(listing.beneficiary, @opponent)
        and every offer in listing.offers { eggs.can_crack(offer.nest()) }
    }
}

spec fn is_slip(turn: Turn) -> Bool {
  eggs.can_win(turn.nest) and not eggs.is_winning(turn.nest, turn.crack)
}

// The perfect Hen never slips, and nor does the clever one once the eggs to crack are small.
spec fn is_up_to_strength(turn: Turn, opponent: Opponent) -> Bool {
  is_in_sight = every crack: Crack {
    if turn.nest.has(crack.egg) { crack.egg <= 20 }
  }

  if opponent is :perfect or (opponent is :clever and is_in_sight) {
    not is_slip(turn)
  } else {
    true
  }
}

spec fn is_for_information(command: Command) -> Bool {
  command is :look | :ask_coach(_) | :tree(_, _) | :review | :list_handicaps | :rules | :help
}

spec fn level_named(command: Command) -> Level? {
  match command {
    :new(level) | :mystery(level) | :quiz(:dealt(level)) | :sheet(:dealt(level)) => level
    else => none
  }
}

spec fn forgets_handicap_and_list(command: Command) -> Bool {
  command is :new(_) | :mystery(_) | :opponent(_)
    or (command is :nest(nest) and eggs.can_crack(nest))
}

spec fn is_hens(seat: Seat, opponent: Opponent) -> Bool { seat is :two and opponent is not :friend }

spec fn Session.keeps_game(self, before: Session) -> Bool {
  @game == before.game and @in_force == before.in_force and @opponent == before.opponent
}

// The game is as it was, and so are the deals and the Hen's picks that are still to come. The quiz
// and the list of handicaps have claims of their own, and the worths are right whatever they
// remember.
spec fn Session.keeps_game_and_deals(self, before: Session) -> Bool {
  @keeps_game(before) and @level == before.level and identical(@rng, before.rng)
}

// The game stands at this position, or one crack later if the Hen had a crack to make there.
spec fn Session.goes_on_from(self, turns: [Turn], nest: [Egg], to_move: Seat) -> Bool {
  if is_hens(to_move, @opponent) and eggs.can_crack(nest) {
    @game.turns.last() is some(reply)
      and @game.turns == turns + [reply]
      and reply.seat is :two
      and reply.nest == nest
      and is_up_to_strength(reply, @opponent)
      and @opponent.strength is some(strength)
      and hen.keeps_to_tables(nest, strength, reply.crack)
  } else {
    @game.turns == turns and @game.nest == nest and @game.to_move == to_move
  }
}

spec fn Session.has_deal(self) -> Bool {
  @game.turns.is_empty() and @game.to_move is :one and deal.suits(@level, @game.nest)
}

spec fn Session.has_winnable_deal(self) -> Bool {
  @has_deal() and @game.favors(:one) and deal.is_no_free_win(@game.nest)
}

// No one nest shows that a coin was tossed, so this says where the nest came from.
spec fn Session.has_mystery_deal(self) -> Bool {
  @has_deal() and any deal.mystery returned nest { nest == @game.nest }
}

spec fn Session.obeyed_nest(self, before: Session, nest: [Egg]) -> Bool {
  if eggs.can_crack(nest) { @goes_on_from([], nest, :one) } else { @keeps_game_and_deals(before) }
}

spec fn Session.obeyed_again(self, before: Session) -> Bool {
  if before.in_force is some(taken) {
    @starts(taken.offer, taken.beneficiary)
  } else {
    @goes_on_from([], before.game.first_nest(), :one)
  }
}

spec fn Session.obeyed_second(self, before: Session) -> Bool {
  was = before.game
  if was.turns.is_empty() {
    @goes_on_from([], was.nest, was.to_move.other())
  } else {
    @keeps_game_and_deals(before)
  }
}

// The game is back to just before the last crack that a person made, if there was one.
spec fn Session.obeyed_undo(self, before: Session) -> Bool {
  turns = before.game.turns
  if turns.all(turn => is_hens(turn.seat, before.opponent)) { return @keeps_game_and_deals(before) }

  at = @game.turns.size
  turns.get(at) is some(undone)
    and not is_hens(undone.seat, before.opponent)
    and turns[at + 1..].all(turn => is_hens(turn.seat, before.opponent))
    and @goes_on_from(turns[..at], undone.nest, undone.seat)
}

spec fn is_legal(nest: [Egg], attempt: Attempt) -> Bool {
  product = attempt.a * attempt.b
  attempt.a > 1
    and attempt.b > 1
    and (attempt.egg is none or attempt.egg == product)
    and any egg in nest { egg == product }
}

// A legal attempt is played with just its two factors, and a foul changes nothing.
spec fn Session.obeyed_crack(self, before: Session, attempt: Attempt) -> Bool {
  was = before.game
  if not is_legal(was.nest, attempt) { return @keeps_game_and_deals(before) }

  @game.turns.get(was.turns.size) is some(turn)
    and turn.seat == was.to_move
    and turn.nest == was.nest
    and turn.crack.small == min(attempt.a, attempt.b)
    and turn.crack.large == max(attempt.a, attempt.b)
    and @goes_on_from(was.turns + [turn], eggs.hatched(was.nest, turn.crack), was.to_move.other())
}

// These are changes to the nest as it stands, or to the starting nest once the game is over.
spec fn Session.could_offer(self, nest: [Egg], offers: [Offer]) -> Bool {
  due_nest = if eggs.can_crack(@game.nest) { @game.nest } else { @game.first_nest() }
  nest == due_nest and every offer in offers { offer.change.leads(due_nest, offer.nest()) }
}

// This is what `next_beneficiary` has to return. It's written out again, so that a slip is caught.
spec fn Session.due_beneficiary(self) -> Seat {
  if @opponent is :friend { @game.to_move } else { :one }
}

// What's offered replaces the list, and if nothing is, there's no list.
spec fn Session.obeyed_list_handicaps(self, before: Session) -> Bool {
  any handicap.offers(nest, _) returned offers {
    before.could_offer(nest, offers)
      and if @listed is some(listing) {
        not offers.is_empty()
          and listing.offers == offers
          and listing.beneficiary == before.due_beneficiary()
      } else {
        offers.is_empty()
      }
  }
}

// A number picks from the last list. With no list, it picks from what would be listed now.
spec fn Session.obeyed_take_handicap(self, before: Session, number: Int) -> Bool {
  if before.listed is some(listing) {
    @picks(before, number, listing.offers, listing.beneficiary)
  } else {
    any handicap.offers(nest, _) returned offers {
      before.could_offer(nest, offers) and @picks(before, number, offers, before.due_beneficiary())
    }
  }
}

// A number that's on the list starts that offer and puts it in force. Any other changes nothing.
spec fn Session.picks(
  self,
  before: Session,
  number: Int,
  offers: [Offer],
  beneficiary: Seat,
) -> Bool {
  offer = offers.get(number - 1) else return @keeps_game_and_deals(before)
  @starts(offer, beneficiary) and @in_force == Handicap { offer, beneficiary }
}

spec fn Session.starts(self, offer: Offer, beneficiary: Seat) -> Bool {
  starter = if offer.change is :go_second { beneficiary.other() } else { beneficiary }
  @goes_on_from([], offer.nest(), starter) and @game.favors(beneficiary)
}

spec fn is_missed_by(turn: Turn, seat: Seat) -> Bool { turn.seat == seat and is_slip(turn) }

// Against the Hen, the student let her crack first when a crack won, or cracked first when none
// did.
spec fn Session.took_wrong_side(self) -> Bool {
  @opponent is not :friend
    and @game.turns.first() is some(opening)
    and eggs.can_win(opening.nest) == (opening.seat is :two)
}

// These are nests that the source could give this session.
spec fn Session.gets_from(self, source: NestSource, nests: [List<Egg>]) -> Bool {
  match source {
    :dealt(level) => deal.is_fair_quiz(level else @level, nests)
    :own(typed) => nests == typed
    :missed => nests == @quiz.unscored()
  }
}

// A quiz starts with no points and no help. With nothing to ask, the last one is kept.
spec fn Session.obeyed_start_quiz(self, before: Session, source: NestSource) -> Bool {
  if before.gets_from(source, []) { return @quiz == before.quiz }
  @quiz.is_fresh() and before.gets_from(source, @quiz.nests())
}

// Only an answer, `hint`, `why` and `stop` change a running quiz, and they change nothing else.
spec fn Session.obeyed_in_quiz(self, before: Session, command: Command) -> Bool {
  was = before.quiz
  asked = was.questions.get(was.at) else return false
  @keeps_game_and_deals(before) and match command {
    :crack(attempt) if is_legal(asked.nest, attempt) => Crack.of(
      attempt.a * attempt.b,
      attempt.a,
      attempt.b,
    ) is some(crack) and @quiz.records(was, :crack(crack))
    :second => @quiz.records(was, :second)
    :ask_coach(_) => @quiz.at == was.at
      and @quiz.questions
        == was.questions.with_item_at(was.at, Question { ..asked, had_help: true })
    :stop => not @quiz.is_running() and @quiz.questions == was.questions
    else => @quiz == was
  }
}

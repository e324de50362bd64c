// How a Session lists handicaps, and puts one in force.
part of session

// An offer that was taken, and the player that it's for.
data Handicap { offer: Offer, beneficiary: Seat }

fn Handicap.starter(self) -> Seat {
  if @offer.change is :go_second { @beneficiary.other() } else { @beneficiary }
}

// The offers that a number picks from, and the player that they're for.
data Listing { offers: List<Offer>, beneficiary: Seat }

// Once the game is over, handicaps are for a rematch.
fn Session.nest_to_handicap(self) -> List<Egg> {
  if @game.winner() is none { @game.nest } else { @game.first_nest() }
}

// Between friends, this is the player to move, who at the end of a game is its loser.
fn Session.next_beneficiary(self) -> Seat {
  if @opponent is :friend { @game.to_move } else { :one }
}

fn Session.fresh_listing(edit self) -> Listing {
  Listing {
    offers: handicap.offers(@nest_to_handicap(), edit @worths),
    beneficiary: @next_beneficiary(),
  }
}

fn Session.list_handicaps(edit self) {
  claim @obeyed_list_handicaps(old self)
  claim if (old self).is_in_order() { @is_in_order() }

  nest = @nest_to_handicap()
  listing = @fresh_listing()
  if listing.offers.is_empty() {
    @listed = none
    Console.print("No handicap makes this winnable nest easier: {wording.nest(nest)}")
    if @opponent is :friend and @game.winner() is not none {
      Console.print("{@player(listing.beneficiary).title} can win it by going first.")
    }

    return
  }

  beneficiary = @player(listing.beneficiary).in_sentence
  Console.print("Ways to give {beneficiary} a better chance with {wording.nest(nest)}")
  for at, offer in listing.offers { Console.print("  {at + 1}. {offer.describe()}") }
  Console.print("To start a game with one, type its number after handicap, like handicap 1.")
  @listed = listing
}

fn Session.take_handicap(edit self, number: Int) {
  proved require @is_in_order()
  claim @obeyed_take_handicap(old self, number)
  claim @is_in_order()

  listing = @listed else @fresh_listing()
  if not (1 <= number <= listing.offers.size) { return Console.print(Mistake.handicap.advice) }

  offer = listing.offers[number - 1]
  Console.print(offer.describe())
  @in_force = Handicap { offer, beneficiary: listing.beneficiary }
  @restart_keeping_handicap()
}

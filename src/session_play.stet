// How a Session starts a game, plays its cracks and shows where it stands.
part of session

fn Session.deal_winnable(edit self) {
  claim @has_winnable_deal()
  claim @in_force is none and @listed is none and @is_in_order()

  nest = deal.winnable(@level, edit @worths, edit @rng)
  Console.print("A new {@level.name} nest. It's winnable, if you find the right first crack.")
  @begin_without_handicap(nest)
}

fn Session.deal_mystery(edit self) {
  claim @has_mystery_deal()
  claim @in_force is none and @listed is none and @is_in_order()

  nest = deal.mystery(@level, edit @worths, edit @rng)
  Console.print("A mystery nest. Crack an egg if you think it pays to go first, or type second.")
  @begin_without_handicap(nest)
}

fn Session.use_nest(edit self, nest: [Egg]) {
  claim @obeyed_nest(old self, nest)
  claim @in_force == if eggs.can_crack(nest) { none } else { old @in_force }
  claim @listed == if eggs.can_crack(nest) { none } else { old @listed }
  claim if (old self).is_in_order() { @is_in_order() }

  if eggs.has_only_primes(nest) { return Console.print(Mistake.only_primes.advice) }

  @begin_without_handicap(nest)
}

fn Session.change_opponent(edit self, opponent: Opponent) {
  @opponent = opponent
  Console.print(opponent.introduction())
  @begin_without_handicap(@game.first_nest())
}

fn Session.go_second(edit self) {
  claim @obeyed_second(old self)
  claim if (old self).is_in_order() { @is_in_order() }

  if not @game.turns.is_empty() {
    return Console.print("It's too late for that: an egg has been cracked.")
  }

  @begin_keeping_handicap(@game.first_nest(), @game.to_move.other())
}

// The last list of handicaps is forgotten too.
fn Session.begin_without_handicap(edit self, nest: [Egg]) {
  @in_force = none
  @listed = none
  @begin_keeping_handicap(nest, :one)
}

// Starts the game that the handicap in force gives, or with none, the same nest again.
fn Session.restart_keeping_handicap(edit self) {
  proved require if @in_force is some(taken) { not is_hens(taken.beneficiary, @opponent) }
  claim @obeyed_again(old self)
  claim if (old self).is_in_order() { @is_in_order() }

  taken = @in_force else return @begin_keeping_handicap(@game.first_nest(), :one)
  @begin_keeping_handicap(taken.offer.make_nest(), taken.starter())
}

fn Session.begin_keeping_handicap(edit self, nest: [Egg], starter: Seat) {
  claim @goes_on_from([], nest, starter)

  @game = Game.new(nest, starter)
  @carry_on()
}

fn Session.crack(edit self, attempt: Attempt) {
  claim @obeyed_crack(old self, attempt)
  claim if (old self).is_in_order() { @is_in_order() }

  crack = game.referee(@game.nest, attempt) catch foul {
    return Console.print(foul_text(foul, attempt))
  }

  @play(crack)
  @carry_on()
}

fn foul_text(foul: Foul, attempt: Attempt) -> Text {
  factors = "{attempt.a} x {attempt.b}"
  match foul {
    :too_large => "{factors} is far from any egg in the nest."
    :wrong_product(product, egg) => "{factors} is {product}, not {egg}."
    :no_such_egg(product) => "{factors} is {product}, and there's no {product} in the nest."
    :prime(egg) => "{egg} is prime, so it can't be cracked."
    :small_factor => "Both factors have to be above one."
  }
}

fn Session.play(edit self, crack: Crack) {
  proved require @game.nest.has(crack.egg)

  who = @player(@game.to_move).title
  Console.print("{who} cracked {wording.equation(crack)}, and out came {wording.chicks(crack)}.")
  @game.play(crack)
}

// Lets the Hen move if it's her turn, and then shows where the game stands.
fn Session.carry_on(edit self) {
  claim @goes_on_from(old @game.turns, old @game.nest, old @game.to_move)

  // The perfect Hen never lets a win slip. The claim above implies that, but this is SPEC.md's own
  // promise, so it's also stated directly, where a slip in `goes_on_from` or its terms can't hide
  // it.
  claim if @opponent is :perfect and old @game.to_move is :two and eggs.can_win(old @game.nest) {
    @game.to_move is :one and not eggs.can_win(@game.nest)
  }

  claim before hen.choose(_, strength, _, _) { (old @opponent).strength == strength }

  if @game.to_move is :two and @opponent.strength is some(strength) {
    if hen.choose(@game.nest, strength, edit @worths, edit @rng) is some(crack) {
      @show_nest()
      @play(crack)
    }
  }

  @show()
}

// Against the Hen, this takes back her reply too.
fn Session.undo(edit self) {
  claim @obeyed_undo(old self)
  claim if (old self).is_in_order() { @is_in_order() }

  at = @game.turns.find_last_where(turn => @player(turn.seat).is_human())
    else return Console.print("There's no crack of yours to take back.")
  Console.print("Took back {wording.equation(@game.turns[at].crack)}.")
  @game.rewind(at)
  @show()
}

fn Session.show_nest(self) { Console.print("  Nest: {wording.nest(@game.nest)}") }

fn Session.show(edit self) {
  @show_nest()
  if @game.winner() is some(winner) {
    Console.print("{@player(winner).title} cracked the last egg and won!")
    @mention_missed_wins()
    Console.print("Type again or new.")
  } else {
    Console.print(@player(@game.to_move).prompt)
  }
}

// A sitting at the game: it carries out each command, and prints what happens.
import random { Rng }
import ./coach
import ./command { Command, Mistake, Opponent, Questions }
import ./deal { Level }
import ./eggs { Crack, Egg }
import ./game { Attempt, Foul, Game, Seat, Turn }
import ./handicap { Offer }
import ./hen
import ./quiz { Answer, Question, Quiz }
import ./review
import ./sheet
import ./tree
import ./wording
import ./worth { Worths }

part session_quiz, session_terms

pub const rules = """
  Take turns to crack an egg into two factors above one. Both factors grow by
  one as they hatch, so cracking 12 = 3 x 4 puts 4 and 5 in the nest.
  Primes can't be cracked. The last player to crack an egg wins.
  """

const help = """
  Play
    3 x 4             crack the egg 12 (12 = 3 x 4 works too)
    second            let the other player make the first crack
    undo              take back your last crack
    look              show the nest
  Start a game
    new [LEVEL]       a nest that you can win: easy, medium or hard
    mystery [LEVEL]   a nest where you work out whether to go first or second
    nest 12 30 ...    a nest of your own
    again             the same nest again
    opponent NAME     the Hen when sleepy, clever or perfect, or a friend
  Ask the coach
    hint              which egg to look at
    why               the perfect play from here, and why it works
    tree 24 [DEPTH]   all that can hatch from an egg, and what it's worth
    review            every crack so far, and the wins that were missed
    handicap [N]      list changes to the nest that favor you, or take one
  Test yourself
    quiz [LEVEL]      ten nests: answer with a winning crack, or else second
                      (hint and why forfeit that question's point)
    quiz 12 30 / 6 6  a quiz of your own nests
    quiz missed       retry the last quiz's questions that scored no point
    stop              end the quiz, and go back to your game
    sheet ...         a worksheet and answer key, from the same words as quiz
  rules, help, quit
  """

// An offer that was taken, and the player that it's for.
data Handicap { offer: Offer, helped: Seat }

// The offers that a number picks from, and the player that they're for.
data Listing { offers: List<Offer>, helped: Seat }

pub type Session {
  game: Game,
  in_force: Handicap?,
  listed: Listing?,  // The last list of handicaps that was shown.
  quiz: Quiz,        // The one that's running, or else the last one. At first it has no questions.
  opponent: Opponent,
  level: Level,
  worths: Worths,
  rng: Rng,
}

// Deals the first nest.
pub fn Session.start(opponent: Opponent, level: Level, seed: Int) -> Session {
  claim result.opponent == opponent and result.level == level and result.has_winnable_deal()
  claim result.is_in_order() and result.in_force is none and result.listed is none
  claim result.quiz.questions.is_empty()

  var session = Session {
    game: Game.new([], :one),
    in_force: none,
    listed: none,
    quiz: Quiz.new([]),
    opponent,
    level,
    worths: Worths.new(),
    rng: random.new(seed),
  }

  session.introduce_opponent()
  session.deal_winnable()
  session
}

pub fn Session.obey(edit self, command: Command) {
  proved require @is_in_order()
  claim @is_in_order()

  // A quiz or a sheet never disturbs the game.
  spec in_quiz = (old @quiz).is_running()
  claim if in_quiz or command is :quiz(_) | :sheet(_) { @keeps_game(old self) }

  claim if in_quiz { @answers_in_quiz(old self, command) }

  // The coach is asked about the question's nest, or else the nest that's in play.
  claim before coach.advice(nest, _) {
    command is not :hint | :why
      or nest == if in_quiz { (old @quiz).nest() } else { (old @game).nest }
  }

  spec in_game = not in_quiz
  claim @opponent == if in_game and command is :opponent(asked) { asked } else { old @opponent }
  claim @level == if in_game and level_named(command) is some(asked) { asked } else { old @level }

  claim if in_game and command is :new(_) { @has_winnable_deal() }
  claim if in_game and command is :mystery(_) { @has_mystery_deal() }
  claim if in_game and command is :nest(nest) { @answers_nest(old self, nest) }
  claim if in_game and command is :opponent(_) { @goes_on_from([], (old @game).first_nest(), :one) }
  claim if in_game and command is :again { @answers_again(old self) }
  claim if in_game and command is :second { @answers_second(old self) }
  claim if in_game and command is :undo { @answers_undo(old self) }

  // The crack that was typed is the one that's played, for the player whose turn it was.
  claim if in_game and command is :crack(attempt) { @answers_attempt(old self, attempt) }

  // A handicap is the one with that number, and the player that it's for can win it.
  claim if in_game and command is :take_handicap(number) { @answers_handicap(old self, number) }

  // Only a bare `handicap` makes a list, which lasts until it's replaced or forgotten.
  claim if in_game and command is :list_handicaps {
    @answers_list_handicaps(old self)
  } else {
    @listed == if in_game and forgets_handicap(command) { none } else { old @listed }
  }

  // A handicap lasts until it's replaced or forgotten, and no rematch is lost for its player.
  claim if command is not :take_handicap(_) {
    @in_force == if in_game and forgets_handicap(command) { none } else { old @in_force }
  }

  claim if in_game and command is :again and old @in_force is some(taken) {
    @game.favors(taken.helped)
  }

  // Only `quiz` starts a quiz, or changes what the last one missed.
  claim if in_game and command is :quiz(questions) { @answers_quiz(old self, questions) }
  claim if in_game and command is not :quiz(_) { @quiz == old @quiz }

  // Asking changes nothing outside a quiz, not even the nests and replies that a seed will bring.
  claim if is_question(command) or command is :stop { @is_unchanged(old self) }

  if @quiz.is_running() and is_for_quiz(command) { return @obey_in_quiz(command) }

  if command is :crack(_) | :hint | :why and @game.winner() is not none {
    // Any attempt is a foul by now, since a legal one would name a crack.
    prove if command is :crack(attempt) {
      every egg in @game.nest { Crack.of(egg, attempt.a, attempt.b) is none }
    }

    return Console.print("This game is over. Type again or new.")
  }

  match command {
    :crack(attempt) => @crack(attempt)
    :look => @show()
    :new(level) => {
      @level = level else @level
      @deal_winnable()
    }
    :mystery(level) => {
      @level = level else @level
      @deal_mystery()
    }
    :nest(nest) => @use_nest(nest)
    :again => @restart()
    :second => @go_second()
    :opponent(opponent) => {
      @opponent = opponent
      @introduce_opponent()
      @begin_afresh(@game.first_nest())
    }
    :hint => {
      Console.print(coach.hint(@game.nest, edit @worths))
      @suggest_second()
    }
    :why => {
      Console.print(coach.explain(@game.nest, edit @worths))
      @suggest_second()
    }
    :tree(egg, depth) => Console.print(tree.draw(egg, depth, edit @worths))
    :review => @review()
    :list_handicaps => @list_handicaps()
    :take_handicap(number) => @take_handicap(number)
    :undo => @undo()
    :quiz(questions) => @start_quiz(questions)
    :sheet(questions) => @print_sheet(questions)
    :stop => Console.print("There's no quiz to stop.")
    :rules => Console.print(rules)
    :help => Console.print(help)
    :quit => Console.print("Goodbye!")
  }
}

table introduction(opponent: Opponent) -> Str {
  :sleepy  => "The Hen is sleepy, and cracks eggs at random."
  :clever  => "The Hen is clever, but only looks ahead once the eggs are small."
  :perfect => "The Hen plays perfectly. Give her one chance, and she'll take it."
  :friend  => "Two players share the keyboard."
}

fn Session.introduce_opponent(self) { Console.print(introduction(@opponent)) }

fn Session.name(self, seat: Seat) -> Str {
  match seat {
    :one => if @opponent is :friend { "Player 1" } else { "You" }
    :two => if @opponent is :friend { "Player 2" } else { "The Hen" }
  }
}

fn Session.is_human(self, seat: Seat) -> Bool { seat is :one or @opponent is :friend }

fn Session.deal_winnable(edit self) {
  claim @game.to_move is :one and eggs.can_win(@game.nest)
  claim @has_winnable_deal()
  claim @in_force is none and @listed is none and @is_in_order()

  nest = deal.winnable(@level, edit @worths, edit @rng)
  Console.print("A new {@level.name} nest. It's winnable, if you find the right first crack.")
  @begin_afresh(nest)
}

fn Session.deal_mystery(edit self) {
  claim @has_mystery_deal()
  claim @in_force is none and @listed is none and @is_in_order()

  nest = deal.mystery(@level, edit @worths, edit @rng)
  Console.print("A mystery nest. Crack an egg if you think it pays to go first, or type second.")
  @begin_afresh(nest)
}

fn Session.use_nest(edit self, nest: [Egg]) {
  claim @answers_nest(old self, nest)
  claim @in_force == if eggs.can_crack(nest) { none } else { old @in_force }
  claim @listed == if eggs.can_crack(nest) { none } else { old @listed }
  claim if (old self).is_in_order() { @is_in_order() }

  if nest.all(egg => eggs.is_prime(egg)) { return Console.print(Mistake.only_primes.advice) }

  @begin_afresh(nest)
}

fn Session.go_second(edit self) {
  claim @answers_second(old self)
  claim if (old self).is_in_order() { @is_in_order() }

  if not @game.turns.is_empty() {
    return Console.print("It's too late for that: an egg has been cracked.")
  }

  @begin(@game.first_nest(), @game.to_move.other())
}

fn Session.begin_afresh(edit self, nest: [Egg]) {
  @in_force = none
  @listed = none
  @begin(nest, :one)
}

fn Session.restart(edit self) {
  proved require if @in_force is some(taken) { not is_hens(taken.helped, @opponent) }
  claim @answers_again(old self)
  claim if (old self).is_in_order() { @is_in_order() }

  Handicap { offer, helped } = @in_force else return @begin(@game.first_nest(), :one)
  @begin(offer.make_nest(), if offer.change is :go_second { helped.other() } else { helped })
}

fn Session.begin(edit self, nest: [Egg], starter: Seat) {
  claim @goes_on_from([], nest, starter)

  @game = Game.new(nest, starter)
  @carry_on()
}

fn Session.crack(edit self, attempt: Attempt) {
  claim @answers_attempt(old self, attempt)
  claim if (old self).is_in_order() { @is_in_order() }

  crack = game.referee(@game.nest, attempt) catch foul {
    return Console.print(foul_text(foul, attempt))
  }

  @play(crack)
  @carry_on()
}

fn foul_text(foul: Foul, attempt: Attempt) -> Text {
  factors = "{attempt.a} x {attempt.b}"
  match foul {
    :too_large => "{factors} is far from any egg in the nest."
    :wrong_product(product, egg) => "{factors} is {product}, not {egg}."
    :no_such_egg(product) => "{factors} is {product}, and there's no {product} in the nest."
    :prime(egg) => "{egg} is prime, so it can't be cracked."
    :small_factor => "Both factors have to be above one."
  }
}

fn Session.play(edit self, crack: Crack) {
  proved require @game.nest.has(crack.egg)

  Console.print(
    "{@name(@game.to_move)} cracked {wording.equation(crack)}, and out came {wording.chicks(crack)}."
  )
  @game.play(crack)
}

// Lets the Hen move if it's her turn, and then shows where the game stands.
fn Session.carry_on(edit self) {
  claim @goes_on_from(old @game.turns, old @game.nest, old @game.to_move)
  claim if old @game.to_move is :one { @game == old @game }
  claim if @opponent is :perfect and old @game.to_move is :two and eggs.can_win(old @game.nest) {
    @game.to_move is :one and not eggs.can_win(@game.nest)
  }

  claim before hen.choose(_, strength, _, _) { (old @opponent).strength == strength }

  if @game.to_move is :two and @opponent.strength is some(strength) {
    if hen.choose(@game.nest, strength, edit @worths, edit @rng) is some(crack) {
      @show_nest()
      @play(crack)
    }
  }

  @show()
}

// Against the Hen, this takes back her reply too.
fn Session.undo(edit self) {
  claim @answers_undo(old self)
  claim if (old self).is_in_order() { @is_in_order() }

  at = @game.turns.find_last_where(turn => @is_human(turn.seat))
    else return Console.print("There's no crack of yours to take back.")
  Console.print("Took back {wording.equation(@game.turns[at].crack)}.")
  @game.rewind(at)
  @show()
}

fn Session.suggest_second(edit self) {
  if @opponent is not :friend and @game.turns.is_empty() and not @worths.can_win(@game.nest) {
    Console.print("Type second, and you can win.")
  }
}

// The choice of side is judged only against the Hen, and only once an egg has been cracked.
fn Session.wrong_side(edit self) -> review.WrongSide? {
  claim (result is not none) == @took_wrong_side()

  if @opponent is :friend { return none }
  review.judge_side(try @game.turns.first(), edit @worths)
}

fn Session.review(edit self) {
  if @game.turns.is_empty() { return Console.print("No egg has been cracked yet.") }
  if @wrong_side() is some(side) { Console.print(side.remark()) }
  for at, turn in @game.turns {
    verdict = review.judge(turn, edit @worths)
    Console.print("{at + 1}. {wording.nest(turn.nest)}")
    Console.print(
      "   {@name(turn.seat)} cracked {wording.equation(turn.crack)}: {verdict.remark()}"
    )
  }
}

fn Session.count_missed_wins(edit self, seat: Seat) -> Int {
  claim result
    == @game.turns.count(turn => is_missed_by(turn, seat))
      + Int(seat is :one and @took_wrong_side())

  // The student picks their side, so they never lose to the Hen with no missed win to show for it.
  claim if seat is :one and @opponent is not :friend and not @game.turns.is_empty() {
    @game.favors(:one) or result > 0
  }

  by_side = Int(seat is :one and @wrong_side() is not none)
  var by_cracks = 0
  for at, turn in @game.turns {
    // The prover finds this by itself, but slowly.
    invariant by_cracks == @game.turns[..at].count(done => is_missed_by(done, seat))

    // A student who has missed nothing so far can still win.
    invariant if seat is :one and @opponent is not :friend and at > 0 and by_side + by_cracks == 0 {
      last = @game.turns[at - 1]
      eggs.is_winning(last.nest, last.crack) == (last.seat is :one)
    }

    if turn.seat == seat and review.judge(turn, edit @worths) is :missed_win(_) { by_cracks += 1 }
  }

  by_side + by_cracks
}

fn Session.mention_missed_wins(edit self) {
  // The Hen's are never counted.
  claim before Session.count_missed_wins(_, seat) { not is_hens(seat, old @opponent) }

  var counts = List<Text>()
  for seat in Seat.all {
    if not @is_human(seat) { continue }
    missed = @count_missed_wins(seat)
    if missed == 0 { continue }
    count = if counts.is_empty() { missed.with_noun("missed win") } else { missed.with_commas() }
    counts.push(if @opponent is :friend { "{count} by {@name(seat)}" } else { count })
  }

  if not counts.is_empty() {
    Console.print("The coach spotted {counts.join(" and ")}. Type review to see.")
  }
}

// Once the game is over, handicaps are for a rematch.
fn Session.nest_to_tilt(self) -> List<Egg> {
  if @game.winner() is none { @game.nest } else { @game.first_nest() }
}

// Between friends, this is the player to move, who at the end of a game is its loser.
fn Session.seat_to_help(self) -> Seat {
  if @opponent is :friend { @game.to_move } else { :one }
}

fn Session.fresh_listing(edit self) -> Listing {
  Listing { offers: handicap.offers(@nest_to_tilt(), edit @worths), helped: @seat_to_help() }
}

fn Session.list_handicaps(edit self) {
  claim @answers_list_handicaps(old self)
  claim if (old self).is_in_order() { @is_in_order() }

  nest = @nest_to_tilt()
  listing = @fresh_listing()
  if listing.offers.is_empty() {
    @listed = none
    Console.print("No handicap makes this winnable nest easier: {wording.nest(nest)}")
    if @opponent is :friend and @game.winner() is not none {
      Console.print("{@name(listing.helped)} can win it by going first.")
    }

    return
  }

  helped = if @opponent is :friend { @name(listing.helped) } else { "you" }
  Console.print("Ways to give {helped} a better chance with {wording.nest(nest)}")
  for at, offer in listing.offers { Console.print("  {at + 1}. {offer.describe()}") }
  Console.print("To start a game with one, type its number after handicap, like handicap 1.")
  @listed = listing
}

fn Session.take_handicap(edit self, number: Int) {
  proved require @is_in_order()
  claim @answers_handicap(old self, number)
  claim @is_in_order()

  listing = @listed else @fresh_listing()
  if not (1 <= number <= listing.offers.size) { return Console.print(Mistake.handicap.advice) }

  offer = listing.offers[number - 1]
  Console.print(offer.describe())
  @in_force = Handicap { offer, helped: listing.helped }
  @restart()
}

fn Session.show_nest(self) { Console.print("  Nest: {wording.nest(@game.nest)}") }

fn Session.show(edit self) {
  @show_nest()
  if @game.winner() is some(winner) {
    Console.print("{@name(winner)} cracked the last egg and won!")
    @mention_missed_wins()
    Console.print("Type again or new.")
  } else if @opponent is :friend {
    Console.print("{@name(@game.to_move)}, your turn.")
  } else {
    Console.print("Your turn.")
  }
}

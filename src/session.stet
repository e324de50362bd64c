// A sitting at the game: its state, what each command promises, and which part carries it out.
import random { Rng }
import ./coach
import ./command { Command, Mistake, NestSource }
import ./deal { Level }
import ./eggs { Crack, Egg }
import ./game { Attempt, Foul, Game, Seat, Turn }
import ./handicap { Offer }
import ./help
import ./hen
import ./players { Opponent }
import ./quiz { Answer, Question, Quiz }
import ./review
import ./sheet
import ./tree
import ./wording
import ./worth { Worths }

part session_play, session_coach, session_handicap, session_quiz, session_terms

pub type Session {
  game: Game,
  in_force: Handicap?,
  listed: Listing?,  // The last list of handicaps that was shown.
  quiz: Quiz,        // The one that's running, or else the last one. At first it has no questions.
  opponent: Opponent,
  level: Level,
  worths: Worths,
  rng: Rng,
}

// Deals the first nest.
pub fn Session.start(opponent: Opponent, level: Level, seed: Int) -> Session {
  claim result.opponent == opponent and result.level == level and result.has_winnable_deal()
  claim result.is_in_order() and result.in_force is none and result.listed is none
  claim result.quiz.questions.is_empty()

  var session = Session {
    game: Game.new([], :one),
    in_force: none,
    listed: none,
    quiz: Quiz.new([]),
    opponent,
    level,
    worths: Worths.new(),
    rng: random.new(seed),
  }

  Console.print(opponent.introduction())
  session.deal_winnable()
  session
}

pub fn Session.obey(edit self, command: Command) {
  proved require @is_in_order()
  claim @is_in_order()

  // A quiz or a sheet never disturbs the game.
  spec in_quiz = (old @quiz).is_running()
  claim if in_quiz or command is :quiz(_) | :sheet(_) { @keeps_game(old self) }

  claim if in_quiz { @obeyed_in_quiz(old self, command) }

  // The coach is asked about the question's nest, or else the nest that's in play.
  claim before coach.advice(nest, order, _) {
    command is not :ask_coach(_)
      or if in_quiz {
        nest == (old @quiz).nest() and order is :smallest_first
      } else {
        nest == (old @game).nest and order is :oldest_first
      }
  }

  spec in_game = not in_quiz
  claim @opponent == if in_game and command is :opponent(asked) { asked } else { old @opponent }
  claim @level == if in_game and level_named(command) is some(asked) { asked } else { old @level }

  claim if in_game and command is :new(_) { @has_winnable_deal() }
  claim if in_game and command is :mystery(_) { @has_mystery_deal() }
  claim if in_game and command is :nest(nest) { @obeyed_nest(old self, nest) }
  claim if in_game and command is :opponent(_) { @goes_on_from([], (old @game).first_nest(), :one) }
  claim if in_game and command is :again { @obeyed_again(old self) }
  claim if in_game and command is :second { @obeyed_second(old self) }
  claim if in_game and command is :undo { @obeyed_undo(old self) }

  // The crack that was typed is the one that's played, for the player whose turn it was.
  claim if in_game and command is :crack(attempt) { @obeyed_crack(old self, attempt) }

  // A handicap is the one with that number, and the player that it's for can win it.
  claim if in_game and command is :take_handicap(number) { @obeyed_take_handicap(old self, number) }

  spec forgets_both = in_game and forgets_handicap_and_list(command)

  // Only a bare `handicap` makes a list, which lasts until it's replaced or forgotten.
  claim if in_game and command is :list_handicaps {
    @obeyed_list_handicaps(old self)
  } else {
    @listed == if forgets_both { none } else { old @listed }
  }

  // A handicap lasts until it's replaced or forgotten, and no rematch is lost for its player.
  claim if command is not :take_handicap(_) {
    @in_force == if forgets_both { none } else { old @in_force }
  }

  claim if in_game and command is :again and old @in_force is some(taken) {
    @game.favors(taken.beneficiary)
  }

  // Only `quiz` starts a quiz, or changes what the last one missed.
  claim if in_game and command is :quiz(source) { @obeyed_start_quiz(old self, source) }
  claim if in_game and command is not :quiz(_) { @quiz == old @quiz }

  // Asking changes nothing outside a quiz, not even the nests and replies that a seed will bring.
  claim if is_for_information(command) or command is :stop | :quit {
    @keeps_game_and_deals(old self)
  }

  if @quiz.is_running() and is_for_quiz(command) { return @obey_in_quiz(command) }

  if command is :crack(_) | :ask_coach(_) and @game.winner() is not none {
    // Any attempt is a foul by now, since a legal one would name a crack.
    prove if command is :crack(attempt) {
      every egg in @game.nest { Crack.of(egg, attempt.a, attempt.b) is none }
    }

    return Console.print("This game is over. Type again or new.")
  }

  match command {
    :crack(attempt) => @crack(attempt)
    :look => @show()
    :new(level) => {
      @level = level else @level
      @deal_winnable()
    }
    :mystery(level) => {
      @level = level else @level
      @deal_mystery()
    }
    :nest(nest) => @use_nest(nest)
    :again => @restart_keeping_handicap()
    :second => @go_second()
    :opponent(opponent) => @change_opponent(opponent)
    :ask_coach(request) => @ask_coach(request)
    :tree(egg, depth) => Console.print(tree.draw(egg, depth, edit @worths))
    :review => @review()
    :list_handicaps => @list_handicaps()
    :take_handicap(number) => @take_handicap(number)
    :undo => @undo()
    :quiz(source) => @start_quiz(source)
    :sheet(source) => @print_sheet(source)
    :stop => Console.print("There's no quiz to stop.")
    :rules => Console.print(help.rules)
    :help => Console.print(help.commands)
    :quit => Console.print("Goodbye!")
  }
}

fn Session.player(self, seat: Seat) -> players.Player { @opponent.player_in(seat) }

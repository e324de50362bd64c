// Drives a Session directly, with commands of every kind. The tests of its parts share these
// helpers.
import ./command
import ./model_lines { random_game_line, random_quiz_line }
import ./model_sitting { Sitting, greeting }

fn printed_since(start: Int) -> List<Text> { Console.print.calls[start..].map(call => call.args.t) }

data Pair { session: Session, sitting: Sitting }

fn Pair.start(opponent: Opponent, seed: Int) -> Pair {
  session = Session.start(opponent, :easy, seed)
  var sitting = Sitting { opponent: opponent.name, screen: printed_since(0) }
  expect sitting.next_line().contains(greeting(opponent.name))
  sitting.expect_output("new")
  Pair { session, sitting }
}

// Gives the line to both the session and its model, and compares all that's printed.
fn Pair.enter(edit self, line: Str) {
  start = Console.print.calls.size
  @session.obey(command.parse(line)) catch mistake { Console.print(mistake.advice) }
  @sitting.screen = printed_since(start)
  @sitting.expect_output(line)
  @sitting.expect_honest_adverts(printed_since(start))
}

test "a long sitting prints what the model says" (opponent: Opponent, seed: u32) {
  var pair = Pair.start(opponent, seed), rng = random.new(seed)
  for _ in 0..150 { pair.enter(random_game_line(pair.sitting, edit rng)) }
}

test "games mixed with quizzes and sheets print what the model says" (
  opponent: Opponent,
  seed: u32,
) {
  var pair = Pair.start(opponent, seed), rng = random.new(seed)
  for _ in 0..150 {
    line = if rng.chance(0.5) {
      random_quiz_line(pair.sitting, edit rng)
    } else {
      random_game_line(pair.sitting, edit rng)
    }

    pair.enter(line)
  }
}

type Factor = Int where 1 <= it <= 6
type Step = crack(Factor, Factor) | word(Word) | nest(Factor, Factor) | opponent(Opponent)

table Word        | line: Str {
  new             | "new"
  mystery         | "mystery"
  again           | "again"
  second          | "second"
  undo            | "undo"
  hint            | "hint"
  why             | "why"
  review          | "review"
  handicaps       | "handicap"
  first_handicap  | "handicap 1"
  fourth_handicap | "handicap 4"
}

test "no order of commands crashes the game" (steps: List<Step>) {
  var sitting = Session.start(:perfect, :easy, 1)
  for step in steps {
    sitting.obey(command.parse(match step {
      :crack(a, b) => "{a} x {b}"
      :word(word) => "{word.line}"
      :nest(a, b) => "nest {2 * a} {3 * b}"
      :opponent(opponent) => "opponent {opponent.name}"
    }))
  }
}

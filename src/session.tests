// Drives a Session directly, with commands of every kind. The tests of its parts share these
// helpers.
import ./command
import ./model
import ./model_lines { random_game_line, random_quiz_line }
import ./model_sitting { Sitting, greeting }

fn printed_since(start: Int) -> List<Text> { Console.print.calls[start..].map(call => call.args.t) }

fn start_both(opponent: Opponent, seed: Int) -> (Session, Sitting) {
  session = Session.start(opponent, :easy, seed)
  var sitting = Sitting { opponent: opponent.name, screen: printed_since(0) }
  expect sitting.next_line().contains(greeting(opponent.name))
  sitting.expect_output("new")
  (session, sitting)
}

// Gives the line to both the session and the model, and compares all that's printed.
fn Sitting.type_into(edit self, edit session: Session, line: Str) {
  start = Console.print.calls.size
  session.obey(command.parse(line)) catch mistake { Console.print(mistake.advice) }
  @screen = printed_since(start)
  @expect_output(line)
  @expect_honest_adverts(printed_since(start))
}

test "a long sitting prints what the model says" (opponent: Opponent, seed: u32) {
  var (session, sitting) = start_both(opponent, seed), rng = random.new(seed)
  for _ in 0..150 {
    sitting.type_into(edit session, random_game_line(sitting, edit rng))
  }
}

// A long sitting seldom keeps a handicap for long, so this one takes many.
test "whatever follows a handicap, a rematch starts as the model says" (
  opponent: Opponent,
  seed: u32,
) {
  var (session, sitting) = start_both(opponent, seed), rng = random.new(seed)
  for _ in 0..10 {
    sitting.type_into(edit session, "nest {rng.between(2, 12)} {rng.between(2, 12)}")
    sitting.type_into(edit session, random_game_line(sitting, edit rng))
    sitting.type_into(edit session, "handicap {rng.between(1, 5)}")
    for _ in 0..4 {
      sitting.type_into(edit session, random_game_line(sitting, edit rng))
      if rng.chance(0.5) { sitting.type_into(edit session, "again") }
    }
  }
}

test "whatever follows a list of handicaps, a number gives the one that it showed" (
  opponent: Opponent,
  seed: u32,
) {
  var (session, sitting) = start_both(opponent, seed), rng = random.new(seed)
  for _ in 0..8 {
    sitting.type_into(edit session, "nest {rng.between(2, 20)} {rng.between(2, 20)}")
    sitting.type_into(edit session, random_game_line(sitting, edit rng))
    sitting.type_into(edit session, "handicap")
    for _ in 0..4 {
      if rng.chance(0.3) {
        sitting.type_into(edit session, random_quiz_line(sitting, edit rng))
      }

      sitting.type_into(edit session, random_game_line(sitting, edit rng))
      sitting.type_into(edit session, "stop")
      if rng.chance(0.5) {
        sitting.type_into(edit session, "handicap {rng.between(0, 7)}")
      }
    }
  }
}

test "games mixed with quizzes and sheets print what the model says" (
  opponent: Opponent,
  seed: u32,
) {
  var (session, sitting) = start_both(opponent, seed), rng = random.new(seed)
  for _ in 0..150 {
    line = if rng.chance(0.5) {
      random_quiz_line(sitting, edit rng)
    } else {
      random_game_line(sitting, edit rng)
    }

    sitting.type_into(edit session, line)
  }
}

// One side of every nest wins, and the student picks their side. This needs no model of the coach.
test "a student who loses has missed a win, and their count is what review shows" (
  strength: hen.Strength,
  goes_second: Bool,
  seed: u32,
) {
  var session = Session.start(:perfect, :easy, seed), rng = random.new(seed)
  for line in ["opponent {strength.name}", "mystery"] { session.obey(command.parse(line)) }
  if goes_second { session.obey(:second) }
  while rng.choice(eggs.legal_cracks(session.game.nest)) is some(crack) {
    session.obey(command.parse(wording.equation(crack)))
  }

  session.obey(:review)
  printed = printed_since(0)
  shown = printed.count(line => line.trim().starts_with("You ") and line.contains("missed a win"))
  summary = printed.first_where(line => line.starts_with("The coach spotted")) else "0"
  expect summary.words().filter_map(word => word.to_int()).first() == shown
  expect shown > 0 or printed.has("You cracked the last egg and won!")
}

test "a beaten friend is always shown a way to win, for every two eggs up to 16" {
  a = each(4, 6, 8, 9, 10, 12, 14, 15, 16)
  goes_second = each(false, true)
  var (session, sitting) = start_both(:friend, 1), rng = random.new(a)
  for b in 2..=16 {
    sitting.type_into(edit session, "nest {a} {b}")
    if goes_second { sitting.type_into(edit session, "second") }
    while rng.choice(model.moves(sitting.nest)) is some(move) {
      sitting.type_into(edit session, "{move.small} x {move.large}")
    }

    start = Console.print.calls.size
    sitting.type_into(edit session, "handicap")
    expect printed_since(start).any(line => line.contains("Player {sitting.player} "))
  }
}

type Factor = Int where 1 <= it <= 6
type Step = crack(Factor, Factor) | word(Word) | nest(Factor, Factor) | opponent(Opponent)

table Word        | line: Str {
  new             | "new"
  mystery         | "mystery"
  again           | "again"
  second          | "second"
  undo            | "undo"
  hint            | "hint"
  why             | "why"
  review          | "review"
  handicaps       | "handicap"
  first_handicap  | "handicap 1"
  fourth_handicap | "handicap 4"
}

test "no order of commands crashes the game" (steps: List<Step>) {
  var sitting = Session.start(:perfect, :easy, 1)
  for step in steps {
    sitting.obey(command.parse(match step {
      :crack(a, b) => "{a} x {b}"
      :word(word) => "{word.line}"
      :nest(a, b) => "nest {2 * a} {3 * b}"
      :opponent(opponent) => "opponent {opponent.name}"
    }))
  }
}

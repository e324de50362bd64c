// How a Session runs a quiz, while its game waits.
part of session

fn Session.start_quiz(edit self, source: NestSource) {
  claim @obeyed_start_quiz(old self, source) and @keeps_game(old self)

  nests = @gather_nests(source) else return
  @quiz = Quiz.new(nests)
  @show_quiz()
}

fn Session.print_sheet(edit self, source: NestSource) {
  claim @keeps_game(old self)
  claim before sheet.write(nests, _) { (old self).gets_from(source, nests) }

  nests = @gather_nests(source) else return
  Console.print(sheet.write(nests, edit @worths))
}

// Returns none if there's nothing to ask, and tells the student so.
fn Session.gather_nests(edit self, source: NestSource) -> List<List<Egg>>? {
  claim if result is some(found) {
    not found.is_empty() and (old self).gets_from(source, found)
  } else {
    (old self).gets_from(source, [])
  }

  nests = match source {
    :dealt(level) => {
      @level = level else @level
      deal.quiz(@level, edit @worths, edit @rng)
    }
    :own(typed) => typed
    :missed => @quiz.missed()
  }

  if nests.is_empty() {
    Console.print("There's nothing to retry.")
    return none
  }

  nests
}

// Whether a running quiz takes over the command. The others work as ever.
fn is_for_quiz(command: Command) -> Bool { command is not :tree(_, _) | :rules | :help | :quit }

fn Session.obey_in_quiz(edit self, command: Command) {
  proved require @quiz.is_running()
  claim @obeyed_in_quiz(old self, command)
  claim if (old self).is_in_order() { @is_in_order() }

  match command {
    :crack(attempt) => {
      crack = game.referee(@quiz.nest(), attempt) catch foul {
        return Console.print(foul_text(foul, attempt))
      }

      @answer_question(:crack(crack))
    }
    :second => @answer_question(:second)
    :ask_coach(request) => {
      @quiz.forfeit_point()
      Console.print(coach.respond(request, @quiz.nest(), :smallest_first, edit @worths))
    }
    :look => @show_quiz()
    :stop => {
      @quiz.stop()
      @show_quiz()
    }
    else => Console.print("Finish the quiz first, or type stop.")
  }
}

fn Session.answer_question(edit self, answer: Answer) {
  proved require @quiz.is_running() and if answer is :crack(crack) { @quiz.nest().has(crack.egg) }

  Console.print(@quiz.mark(answer, edit @worths).remark())
  @show_quiz()
}

// Asks the question, or if there's none left, gives the score and goes back to the game.
fn Session.show_quiz(edit self) {
  total = @quiz.questions.size
  if @quiz.is_running() {
    Console.print("Question {@quiz.at + 1} of {total}: {wording.nest(@quiz.nest())}")
    return Console.print("Crack an egg to win, or type second.")
  }

  score = @quiz.score()
  Console.print("Score: {score} of {total}.")
  if score < total { Console.print("Type quiz missed to retry {total - score}.") }
  Console.print("Back to your game.")
  @show()
}

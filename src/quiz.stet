// A quiz: its questions, how an answer is marked, and the score.
import ./coach { is_smallest_win }
import ./eggs { Crack, Egg }
import ./wording
import ./worth { Worths }

pub type Answer = crack(Crack) | second

pub spec fn Answer.wins(self, nest: [Egg]) -> Bool {
  match self {
    :crack(crack) => eggs.is_winning(nest, crack)
    :second => not eggs.can_win(nest)
  }
}

pub data Question { nest: List<Egg>, had_help: Bool = false, is_right: Bool = false }

fn Question.has_point(self) -> Bool { @is_right and not @had_help }

pub type Mark =
  | right
  | right_with_help
  | wrong_second(better: Crack)
  | wrong_crack(reply: Crack, better: Crack?)

// An answer is marked right exactly when it wins, since each wrong mark holds a crack that beats
// it.
pub spec fn Mark.is_true_of(self, question: Question, answer: Answer) -> Bool {
  nest = question.nest
  match self {
    :right => answer.wins(nest) and not question.had_help
    :right_with_help => answer.wins(nest) and question.had_help
    :wrong_second(better) => answer is :second and is_smallest_win(nest, better)
    :wrong_crack(reply, better) => answer is :crack(crack)
      and is_smallest_win(eggs.hatched(nest, crack), reply)
      and if better is some(win) { is_smallest_win(nest, win) } else { not eggs.can_win(nest) }
  }
}

pub fn Mark.remark(self) -> Text {
  match self {
    :right => "Right!"
    :right_with_help => "Right, with help."
    :wrong_second(better) => "Not quite: {wording.equation(better)} wins."
    :wrong_crack(reply, better) => {
      advice = if better is some(win) { "{wording.equation(win)} wins." } else { "Go second." }
      "Not quite: the reply {wording.equation(reply)} beats that. {advice}"
    }
  }
}

// The questions from `at` on are still to be answered.
pub type Quiz { pub readonly questions: List<Question>, pub readonly at: Size }
  claim @at <= @questions.size

pub fn Quiz.new(nests: [List<Egg>]) -> Quiz {
  claim result.is_fresh() and result.nests() == nests

  Quiz { questions: nests.map(nest => Question { nest }), at: 0 }
}

pub spec fn Quiz.is_fresh(self) -> Bool {
  @at == 0 and every question in @questions { not question.had_help and not question.is_right }
}

pub spec fn Quiz.nests(self) -> [List<Egg>] { @questions.map(question => question.nest) }

pub fn Quiz.is_running(self) -> Bool { @at < @questions.size }

// The nest that's being asked about.
pub fn Quiz.nest(self) -> List<Egg> {
  require @is_running()

  @questions[@at].nest
}

pub fn Quiz.forfeit_point(edit self) {
  require @is_running()

  @questions[@at].had_help = true
}

// Marks the answer, and goes on to the next question.
pub fn Quiz.mark(edit self, answer: Answer, edit worths: Worths) -> Mark {
  require @is_running()
  proved require if answer is :crack(crack) { @nest().has(crack.egg) }
  claim result.is_true_of((old @questions)[old @at], answer)
  claim @records(old self, answer)

  edit question = @questions[@at]
  mark = judge(question, answer, edit worths)
  question.is_right = mark is :right | :right_with_help
  @at += 1
  mark
}

// The quiz has moved on by one question, and all that it has noted is whether the answer wins.
pub spec fn Quiz.records(self, before: Quiz, answer: Answer) -> Bool {
  before.questions.get(before.at) is some(asked)
    and @at == before.at + 1
    and @questions == before.questions.with_item_at(before.at, Question {
      ..asked,
      is_right: answer.wins(asked.nest),
    })
}

fn judge(question: Question, answer: Answer, edit worths: Worths) -> Mark {
  proved require if answer is :crack(crack) { question.nest.has(crack.egg) }
  claim result.is_true_of(question, answer)

  better = coach.advice(question.nest, :smallest_first, edit worths)
  match answer {
    :second => if better is some(win) { return :wrong_second(win) }
    :crack(crack) => {
      after = eggs.hatch(question.nest, crack)
      if coach.advice(after, :smallest_first, edit worths) is some(reply) {
        return :wrong_crack(reply, better)
      }
    }
  }

  if question.had_help { :right_with_help } else { :right }
}

pub fn Quiz.stop(edit self) { @at = @questions.size }

pub fn Quiz.score(self) -> Int {
  claim result == @questions.count(question => question.is_right and not question.had_help)

  @questions.count(question => question.has_point())
}

// The nests of the questions that scored no point, answered or not.
pub spec fn Quiz.unscored(self) -> [List<Egg>] {
  @questions
    .filter(question => question.had_help or not question.is_right)
    .map(question => question.nest)
}

pub fn Quiz.missed(self) -> List<List<Egg>> {
  claim result == @unscored()

  // No question goes missing between the score and the retry.
  claim result.size + @score() == @questions.size

  @questions.filter(question => not question.has_point()).map(question => question.nest)
}

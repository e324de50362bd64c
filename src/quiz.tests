import ./eggs { crack_into }

fn remark_on(nest: List<Egg>, answer: Answer) -> Text {
  var quiz = Quiz.new([nest]), worths = Worths.new()
  quiz.mark(answer, edit worths).remark()
}

test "any winning answer is right" {
  expect remark_on([9, 15], :crack(each(crack_into(3, 3), crack_into(5, 3)))) == "Right!"
  expect remark_on([6, 6], :second) == "Right!"
}

test "a wrong answer is told the smallest egg's win, with the smallest factor" {
  expect remark_on([80, 66], :second) == "Not quite: 66 = 6 x 11 wins."
  expect remark_on([12, 30], :crack(crack_into(2, 6)))
    == "Not quite: the reply 30 = 5 x 6 beats that. 30 = 2 x 15 wins."
  expect remark_on([6, 6], :crack(crack_into(2, 3)))
    == "Not quite: the reply 4 = 2 x 2 beats that. Go second."
}

test "only a right answer without help scores, and the rest are missed" {
  var quiz = Quiz.new([[4], [8], [9], [12], [16]]), worths = Worths.new()
  quiz.forfeit_point()
  expect quiz.mark(:crack(crack_into(2, 2)), edit worths).remark() == "Right, with help."
  expect quiz.mark(:crack(crack_into(2, 4)), edit worths) == :right
  expect quiz.mark(:second, edit worths) is :wrong_second(_)
  expect quiz.is_running() and quiz.nest() == [12]

  quiz.stop()
  expect not quiz.is_running() and quiz.score() == 1
  expect quiz.missed() == [[4], [9], [12], [16]]
}

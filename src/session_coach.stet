// How a Session coaches its game: advice, the review and the count of missed wins.
part of session

// Only a student who plays the Hen is coached on whether to go first.
fn Session.coaches_side(self) -> Bool { @opponent is not :friend }

fn Session.ask_coach(edit self, request: coach.Request) {
  Console.print(coach.respond(request, @game.nest, :oldest_first, edit @worths))
  if @coaches_side() and @game.turns.is_empty() and not @worths.can_win(@game.nest) {
    Console.print("Type second, and you can win.")
  }
}

// The choice of side is judged only once an egg has been cracked.
fn Session.wrong_side(edit self) -> review.WrongSide? {
  claim (result is not none) == @took_wrong_side()

  if not @coaches_side() { return none }
  review.judge_side(try @game.turns.first(), edit @worths)
}

fn Session.review(edit self) {
  if @game.turns.is_empty() { return Console.print("No egg has been cracked yet.") }
  if @wrong_side() is some(side) { Console.print(side.remark()) }
  for at, turn in @game.turns {
    verdict = review.judge(turn, edit @worths)
    Console.print("{at + 1}. {wording.nest(turn.nest)}")
    Console.print(
      "   {@player(turn.seat).title} cracked {wording.equation(turn.crack)}: {verdict.remark()}"
    )
  }
}

fn Session.count_missed_wins(edit self, seat: Seat) -> Int {
  claim result
    == @game.turns.count(turn => is_missed_by(turn, seat))
      + Int(seat is :one and @took_wrong_side())

  // The student picks their side, so they never lose to the Hen with no missed win to show for it.
  claim if seat is :one and @opponent is not :friend and not @game.turns.is_empty() {
    @game.favors(:one) or result > 0
  }

  by_side = Int(seat is :one and @wrong_side() is not none)
  var by_cracks = 0
  for at, turn in @game.turns {
    // The prover finds this by itself, but slowly.
    invariant by_cracks == @game.turns[..at].count(done => is_missed_by(done, seat))

    // A student who has missed nothing so far can still win.
    invariant if seat is :one and @opponent is not :friend and at > 0 and by_side + by_cracks == 0 {
      last = @game.turns[at - 1]
      eggs.is_winning(last.nest, last.crack) == (last.seat is :one)
    }

    if turn.seat == seat and review.judge(turn, edit @worths) is :missed_win(_) { by_cracks += 1 }
  }

  by_side + by_cracks
}

fn Session.mention_missed_wins(edit self) {
  // The Hen's are never counted.
  claim before Session.count_missed_wins(_, seat) { not is_hens(seat, old @opponent) }

  var counts = List<Text>()
  for seat in Seat.all {
    if not @player(seat).is_human() { continue }
    missed = @count_missed_wins(seat)
    if missed == 0 { continue }
    count = if counts.is_empty() { missed.with_noun("missed win") } else { missed.with_commas() }
    counts.push(count + @player(seat).byline)
  }

  if not counts.is_empty() {
    Console.print("The coach spotted {counts.join(" and ")}. Type review to see.")
  }
}

// A plain model of a sitting, which says what each line should print. It uses none of the program's
// code. It reads the random choices off the screen, and checks that each was allowed.
import ./model { Move }

type Player = Int where 1 <= it <= 2
data Played { player: Player, nest: List<Int>, move: Move }
data InForce { beneficiary: Player, starter: Player }
data Choices { beneficiary: Player, offers: List<model.Handicap> }

pub data Sitting {
  opponent: Text,
  start: List<Int> = [],
  nest: List<Int> = [],
  player: Player = 1,
  played: List<Played> = [],
  handicap: InForce? = none,
  listing: Choices? = none,      // The last list of handicaps that was shown.
  to_ask: List<List<Int>> = [],  // What's left of the quiz, from the question that's showing.
  had_help: Bool = false,
  points: Int = 0,
  missed: List<List<Int>> = [],
  seen: Map<List<Int>, Bool> = Map(),
  screen: List<Text> = [],  // What the game printed that the model hasn't accounted for yet.
}

pub fn Sitting.next_line(edit self) -> Text {
  expect not @screen.is_empty()
  @screen.remove(0)
}

fn Sitting.expect_line(edit self, expected: Str) { expect @next_line() == expected }

// Returns the position of the line that was printed.
fn Sitting.expect_one_of(edit self, allowed: [Text]) -> Int {
  line = @next_line()
  expect allowed.has(line)
  allowed.find(line) else panic("it's allowed")
}

fn Sitting.is_over(self) -> Bool { model.moves(@nest).is_empty() }
fn Sitting.is_hen(self, player: Player) -> Bool { player == 2 and @opponent != "friend" }

fn Sitting.name(self, player: Player) -> Text {
  if @opponent == "friend" { "Player {player}" } else if player == 1 { "You" } else { "The Hen" }
}

fn equation(move: Move) -> Text { "{move.egg()} = {move.small} x {move.large}" }

fn Sitting.news_of(self, move: Move) -> Text {
  "{@name(@player)} cracked {equation(move)}, and out came {move.small + 1} and {move.large + 1}."
}

fn Sitting.play(edit self, move: Move) {
  @played.push(Played { player: @player, nest: @nest, move })
  @nest = model.after(@nest, move)
  @player = 3 - @player
}

fn Sitting.begin(edit self, nest: [Int], player: Player) {
  @start = nest.sorted()
  @nest = nest.sorted()
  @player = player
  @played.clear()
  @expect_status()
}

fn Sitting.begin_without_handicap(edit self, nest: [Int]) {
  @handicap = none
  @listing = none
  @begin(nest, 1)
}

fn Sitting.expect_rematch(edit self) {
  handicap = @handicap else return @begin(@start, 1)
  @begin(@start, handicap.starter)
  expect model.can_force_win(@nest, edit @seen) == (@player == handicap.beneficiary)
}

fn Sitting.expect_status(edit self) {
  @expect_line("  Nest: {model.shown(@nest)}")
  if @is_hen(@player) and not @is_over() {
    allowed = model.hen_moves(@opponent, @nest, edit @seen)
    @play(allowed[@expect_one_of(allowed.map(move => @news_of(move)))])
    @expect_line("  Nest: {model.shown(@nest)}")
  }

  if not @is_over() {
    return @expect_line(
      if @opponent == "friend" { "Player {@player}, your turn." } else { "Your turn." }
    )
  }

  @expect_line("{@name(@played[@played.size - 1].player)} cracked the last egg and won!")
  @expect_missed_wins()
  @expect_line("Type again or new.")
}

// The lines that a review may open with. There are none if the student chose the right side.
fn Sitting.side_remarks(edit self) -> List<Text> {
  if not @is_hen(2) or @played.is_empty() { return [] }
  winning = model.winning_moves(@start, edit @seen)
  if @played[0].player == 2 {
    return winning.map(move => "You went second: missed a win, as {equation(move)} wins")
  }

  if winning.is_empty() { ["You went first: missed a win, as going second wins"] } else { [] }
}

fn Sitting.missed_by(edit self, player: Player) -> Int {
  var missed = if player == 1 and not @side_remarks().is_empty() { 1 } else { 0 }
  for turn in copy @played {
    winning = model.winning_moves(turn.nest, edit @seen)
    if turn.player == player and not winning.is_empty() and not winning.has(turn.move) {
      missed += 1
    }
  }

  missed
}

fn missed_wins(count: Int) -> Text { "{count} missed win{if count > 1 { "s" } else { "" }}" }

fn Sitting.expect_missed_wins(edit self) {
  one = @missed_by(1)
  two = if @is_hen(2) { 0 } else { @missed_by(2) }
  if one == 0 and two == 0 { return }
  spotted = if @is_hen(2) {
    missed_wins(one)
  } else if two == 0 {
    "{missed_wins(one)} by Player 1"
  } else if one == 0 {
    "{missed_wins(two)} by Player 2"
  } else {
    "{missed_wins(one)} by Player 1 and {two} by Player 2"
  }

  @expect_line("The coach spotted {spotted}. Type review to see.")
}

const game_over = "This game is over. Type again or new."

fn Sitting.expect_crack(edit self, a: Int, b: Int) {
  move = Move { small: min(a, b), large: max(a, b) }
  if @is_over() {
    @expect_line(game_over)
  } else if model.moves(@nest).has(move) {
    @expect_line(@news_of(move))
    @play(move)
    @expect_status()
  } else {
    @expect_foul(@nest, a, b)
  }
}

fn Sitting.expect_foul(edit self, nest: [Int], a: Int, b: Int) {
  if not nest.has(a * b) {
    @expect_line("{a} x {b} is {a * b}, and there's no {a * b} in the nest.")
  } else if model.has_factors(a * b) {
    @expect_line("Both factors have to be above one.")
  } else {
    @expect_line("{a * b} is prime, so it can't be cracked.")
  }
}

fn Sitting.expect_deal(edit self, is_winnable: Bool) {
  expect @next_line().starts_with(if is_winnable { "A new easy nest." } else { "A mystery nest." })
  nest = model.eggs_shown(@screen.join("\n"))
  expect not is_winnable or model.can_force_win(nest, edit @seen)
  @begin_without_handicap(nest)
}

fn Sitting.expect_undo(edit self) {
  if @played.all(turn => @is_hen(turn.player)) {
    return @expect_line("There's no crack of yours to take back.")
  }

  while @played.pop() is some(turn) {
    if @is_hen(turn.player) { continue }
    @nest = turn.nest
    @player = turn.player
    @expect_line("Took back {equation(turn.move)}.")
    return @expect_status()
  }
}

fn Sitting.expect_advice(edit self, nest: [Int], is_hint: Bool) {
  if model.moves(nest).is_empty() { return @expect_line(game_over) }
  winning = model.winning_moves(nest, edit @seen)
  advice = @next_line()
  if winning.is_empty() {
    expect advice.contains(if is_hint { "No crack wins" } else { "Whatever you crack" })
    if @to_ask.is_empty() and @is_hen(2) and @played.is_empty() {
      @expect_line("Type second, and you can win.")
    }
  } else {
    expect winning.any(
      move => advice.contains(
        if is_hint { "a winning way to crack {move.egg()}." } else { "Crack {equation(move)}." }
      )
    )
  }
}

fn Sitting.expect_review(edit self) {
  if @played.is_empty() { @expect_line("No egg has been cracked yet.") }
  side_remarks = @side_remarks()
  if not side_remarks.is_empty() { _ = @expect_one_of(side_remarks) }
  for at, turn in copy @played {
    winning = model.winning_moves(turn.nest, edit @seen)
    remarks: List<Text> = if winning.is_empty() {
      ["no crack would have won"]
    } else if winning.has(turn.move) {
      ["a winning crack"]
    } else {
      winning.map(move => "missed a win, as {equation(move)} wins")
    }

    @expect_line("{at + 1}. {model.shown(turn.nest)}")
    _ = @expect_one_of(
      remarks.map(remark => "   {@name(turn.player)} cracked {equation(turn.move)}: {remark}")
    )
  }
}

const no_such_handicap = "Type handicap to see the choices, and then pick one, like handicap 1."

fn Sitting.expect_handicap(edit self, number: Int?) {
  nest = copy if @is_over() { @start } else { @nest }
  Choices { beneficiary, offers } = if number is not none and @listing is some(shown) {
    copy shown
  } else {
    Choices {
      beneficiary: if @opponent == "friend" { @player } else { 1 },
      offers: model.handicaps(nest, edit @seen),
    }
  }

  if number is some(taken) {
    offer = offers.get(taken - 1) else return @expect_line(no_such_handicap)
    @expect_line(offer.wording)
    starter: Player = if offer.goes_second { 3 - beneficiary } else { beneficiary }
    @handicap = InForce { beneficiary, starter }
    @begin(offer.nest, starter)
    expect model.can_force_win(@nest, edit @seen) == (@player == beneficiary)
  } else if offers.is_empty() {
    @listing = none
    @expect_line("No handicap makes this winnable nest easier: {model.shown(nest)}")
    if @opponent == "friend" and @is_over() {
      @expect_line("Player {3 - @played[@played.size - 1].player} can win it by going first.")
    }
  } else {
    @listing = Choices { beneficiary, offers }
    name = if @opponent == "friend" { @name(beneficiary) } else { "you" }
    @expect_line("Ways to give {name} a better chance with {model.shown(nest)}")
    for at, offer in offers { @expect_line("  {at + 1}. {offer.wording}") }
    expect @next_line().starts_with("To start a game with one")
  }
}

fn Sitting.expect_quiz(edit self, nests: [List<Int>]) {
  if nests.is_empty() { return @expect_line("There's nothing to retry.") }
  @to_ask = nests.map(nest => nest.sorted())
  @points = 0
  @missed.clear()
  @expect_question()
}

fn Sitting.expect_question(edit self) {
  done = @points + @missed.size
  if @to_ask.first() is some(nest) {
    @expect_line("Question {done + 1} of {done + @to_ask.size}: {model.shown(nest)}")
    return @expect_line("Crack an egg to win, or type second.")
  }

  @expect_line("Score: {@points} of {done}.")
  if not @missed.is_empty() { @expect_line("Type quiz missed to retry {@missed.size}.") }
  @expect_line("Back to your game.")
  @expect_status()
}

// With no move, the answer is `second`.
fn Sitting.expect_mark(edit self, answer: Move?) {
  nest = @to_ask.remove(0)
  winning = model.winning_moves(nest, edit @seen)
  is_right = if answer is some(move) { winning.has(move) } else { winning.is_empty() }
  advice = if winning.first() is some(move) { "{equation(move)} wins." } else { "Go second." }
  if is_right {
    @expect_line(if @had_help { "Right, with help." } else { "Right!" })
  } else if answer is some(move) {
    replies = model.winning_moves(model.after(nest, move), edit @seen)
    @expect_line("Not quite: the reply {equation(replies[0])} beats that. {advice}")
  } else {
    @expect_line("Not quite: {advice}")
  }

  if is_right and not @had_help { @points += 1 } else { @missed.push(nest) }
  @had_help = false
  @expect_question()
}

fn Sitting.expect_in_quiz(edit self, line: Str) {
  nest = copy @to_ask[0]
  match line.words().list() {
    [first, "x", second] => {
      (a, b) = (number(first), number(second))
      move = Move { small: min(a, b), large: max(a, b) }
      if model.moves(nest).has(move) { @expect_mark(move) } else { @expect_foul(nest, a, b) }
    }
    ["second"] => @expect_mark(none)
    ["hint" | "why"] => {
      @had_help = true
      @expect_advice(nest, is_hint: line == "hint")
    }
    ["look"] => @expect_question()
    ["stop"] => {
      @missed.append(replace(edit @to_ask, []))
      @had_help = false
      @expect_question()
    }
    else => @expect_line("Finish the quiz first, or type stop.")
  }
}

fn Sitting.expect_sheet(edit self, nests: [List<Int>]) {
  if nests.is_empty() { return @expect_line("There's nothing to retry.") }
  lines = @next_line().lines().map(line => copy line)
  expect lines.size == 2 * nests.size + 4
  for at, nest in nests {
    key = model.winning_moves(nest, edit @seen).map(move => equation(move)).join(", ")
    expect lines[1 + at] == "{at + 1}. {model.shown(nest)}"
    expect lines[3 + nests.size + at] == "{at + 1}. {if key == "" { "second" } else { key }}"
  }
}

pub table greeting(opponent: Str) -> Str {
  "sleepy"  => "is sleepy"
  "clever"  => "is clever"
  "perfect" => "plays perfectly"
  else      => "Two players"
}

pub fn Sitting.expect_output(edit self, line: Str) {
  match line.words().list() {
    ["tree", "12"] => expect @next_line().starts_with("(12) worth 2")
    ["rules"] => expect @next_line().starts_with("Take turns")
    ["help"] => expect @next_line().starts_with("Play\n")
    ["quiz", _, _, ..] if nests_in(line).any(nest => model.moves(nest).is_empty()) =>
      expect @next_line().starts_with("Primes can't be cracked")
    _ if not @to_ask.is_empty() => @expect_in_quiz(line)
    [a, "x", b] => @expect_crack(number(a), number(b))
    ["nest", a, b] => if model.moves([number(a), number(b)]).is_empty() {
      expect @next_line().starts_with("Primes can't be cracked")
    } else {
      @begin_without_handicap([number(a), number(b)])
    }
    ["new"] => @expect_deal(is_winnable: true)
    ["mystery"] => @expect_deal(is_winnable: false)
    ["again"] => @expect_rematch()
    ["opponent", name] => {
      @opponent = name
      expect @next_line().contains(greeting(name))
      @begin_without_handicap(@start)
    }
    ["second"] if @played.is_empty() => @begin(@start, 3 - @player)
    ["second"] => expect @next_line().starts_with("It's too late")
    ["undo"] => @expect_undo()
    ["look"] => @expect_status()
    ["hint"] => @expect_advice(@nest, is_hint: true)
    ["why"] => @expect_advice(@nest, is_hint: false)
    ["review"] => @expect_review()
    ["handicap"] => @expect_handicap(none)
    ["handicap", taken] => @expect_handicap(number(taken))
    ["quiz", "missed"] => @expect_quiz(@missed)
    ["quiz", ..] => @expect_quiz(nests_in(line))
    ["sheet", "missed"] => @expect_sheet(@missed)
    ["sheet", egg] => @expect_sheet([[number(egg)]])
    ["stop"] => @expect_line("There's no quiz to stop.")
    else => panic("the model knows every line that's typed")
  }

  expect @screen == []
}

fn number(word: Str) -> Int { word.to_int() else panic("it's a number") }

fn nests_in(line: Str) -> List<List<Int>> {
  line.trim_prefix("quiz").split('/').map(nest => nest.words().map(egg => number(egg)))
}

// Whatever the words, a line that says "winnable" is taken to be about the eggs that it shows, or
// else about the nest in play.
pub fn Sitting.expect_honest_adverts(edit self, printed: [Text]) {
  for line in printed.filter(line => line.contains("winnable")) {
    named = model.eggs_in(line)
    advertised = copy if named.is_empty() { @nest } else { named }
    expect model.can_force_win(advertised, edit @seen)
  }
}

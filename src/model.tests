// A slow model of the game, written from the spec's words. It uses none of the program's code.

// Searches the whole game for whether the player to move can force a win.
pub fn can_force_win(nest: [Int], edit seen: Map<List<Int>, Bool>) -> Bool {
  key = nest.filter(egg => has_factors(egg)).sorted()
  if seen.get(key) is some(answer) { return answer }

  var can_win = false
  for at, egg in key {
    for factor in 2..egg {
      if egg % factor != 0 { continue }
      var after = copy key
      after[at] = factor + 1
      after.push(egg / factor + 1)
      if not can_force_win(after, edit seen) { can_win = true }
    }
  }

  seen[key] = can_win
  can_win
}

pub fn has_factors(egg: Int) -> Bool {
  for factor in 2..egg {
    if egg % factor == 0 { return true }
  }

  false
}

pub fn is_win(nest: [Int]) -> Bool {
  var seen = Map<List<Int>, Bool>()
  can_force_win(nest, edit seen)
}

// A crack, by its two factors.
pub data Move { small: Int, large: Int }

pub fn Move.egg(self) -> Int { @small * @large }

// Lists each move that the nest allows once, by egg and then by small factor.
pub fn moves(nest: [Int]) -> List<Move> {
  var found = List<Move>()
  for egg in nest.sorted() {
    for small in 2..egg {
      if egg % small == 0 and small <= egg / small {
        found.push_unique(Move { small, large: egg / small })
      }
    }
  }

  found
}

pub fn after(nest: [Int], move: Move) -> List<Int> {
  var next = nest + [move.small + 1, move.large + 1]
  _ = next.remove(next.find(move.egg()) else panic("the nest has the egg"))
  next.sorted()
}

pub fn winning_moves(nest: [Int], edit seen: Map<List<Int>, Bool>) -> List<Move> {
  var winning = List<Move>()
  for move in moves(nest) {
    if not can_force_win(after(nest, move), edit seen) { winning.push(move) }
  }

  winning
}

// The moves that a Hen of that name picks among, as README.md has it.
pub fn hen_moves(name: Str, nest: [Int], edit seen: Map<List<Int>, Bool>) -> List<Move> {
  are_small = nest.all(egg => egg <= 20 or not has_factors(egg))
  looks_ahead = name == "perfect" or (name == "clever" and are_small)
  winning = winning_moves(nest, edit seen)
  tables = moves(nest).filter(move => move.small <= 12 and move.large <= 12)
  offered = if tables.is_empty() { moves(nest) } else { tables }
  if not looks_ahead or winning.is_empty() { return offered }

  // She never lets a win slip, even if every table crack would.
  offered_wins = offered.filter(move => winning.has(move))
  if offered_wins.is_empty() { winning } else { offered_wins }
}

pub data Handicap { wording: Text, nest: List<Int>, goes_second: Bool = false }

// The handicaps that NOTES.md promises, in the order that the game numbers them.
pub fn handicaps(nest: [Int], edit seen: Map<List<Int>, Bool>) -> List<Handicap> {
  sorted = nest.sorted()
  var changes = List<(Text, List<Int>)>()
  for at, egg in sorted {
    if has_factors(egg) {
      changes.push_unique(("Take out ({egg})", sorted[..at] + sorted[at + 1..]))
    }
  }

  for egg in [4, 12, 30] { changes.push(("Put in ({egg})", (sorted + [egg]).sorted())) }

  winning_now = winning_moves(nest, edit seen).size
  var found = List<Handicap>()
  for (change, changed) in changes {
    winning = winning_moves(changed, edit seen).size
    legal = moves(changed).size
    if winning > 0 and (winning_now == 0 or winning * moves(nest).size > winning_now * legal) {
      wording =
        "{change}: {winning} of {legal} first crack{if legal == 1 { "" } else { "s" }} will win."
      found.push(Handicap { wording, nest: changed })
    }
  }

  if winning_now == 0 {
    wording = "Go second: every first crack has a winning reply."
    found.push(Handicap { wording, nest: sorted, goes_second: true })
  }

  found
}

// How a sorted nest looks on the screen.
pub fn shown(nest: [Int]) -> Text {
  var whole = "", primes = ""
  for egg in nest {
    if has_factors(egg) { whole.add("({egg}) ") } else { primes.add(" {egg}") }
  }

  if whole == "" { whole = "nothing to crack " }
  if primes == "" { whole.trim_end() } else { "{whole}  primes:{primes}" }
}

// The eggs that can be cracked, in the first nest that the text shows.
pub fn eggs_shown(printed: Str) -> List<Int> {
  line = printed.lines().first_where(line => line.contains("Nest:")) else panic("a nest is shown")
  eggs_in(line)
}

pub fn eggs_in(line: Str) -> List<Int> {
  line.words().filter_map(word => word.strip_prefix("(")?.trim_suffix(")").to_int())
}

// An egg's Sprague-Grundy value, by the textbook's definition.
pub fn worth(egg: Int) -> Int {
  left = moves([egg]).map(move => move.left())
  var missing = 0
  while left.has(missing) { missing += 1 }

  missing
}

pub fn Move.left(self) -> Int { worth(@small + 1) ^ worth(@large + 1) }

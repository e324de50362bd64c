// A slow model of the game, written from the spec's words. It uses none of the program's code.

// Searches the whole game for whether the player to move can force a win.
pub fn can_force_win(nest: [Int], edit seen: Map<List<Int>, Bool>) -> Bool {
  key = nest.filter(egg => has_factors(egg)).sorted()
  if seen.get(key) is some(answer) { return answer }

  var can_win = false
  for at, egg in key {
    for factor in 2..egg {
      if egg % factor != 0 { continue }
      var after = copy key
      after[at] = factor + 1
      after.push(egg / factor + 1)
      if not can_force_win(after, edit seen) { can_win = true }
    }
  }

  seen[key] = can_win
  can_win
}

pub fn has_factors(egg: Int) -> Bool {
  for factor in 2..egg {
    if egg % factor == 0 { return true }
  }

  false
}

pub fn is_win(nest: [Int]) -> Bool {
  var seen = Map<List<Int>, Bool>()
  can_force_win(nest, edit seen)
}

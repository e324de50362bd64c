// Phrases that the game and the coach share.
import ./eggs { Crack, Egg }

// The player can type this back to play the crack.
pub fn equation(crack: Crack) -> Text { "{crack.egg} = {crack.small} x {crack.large}" }

pub fn chicks(crack: Crack) -> Text { "{crack.small_chick()} and {crack.large_chick()}" }

// Shows the eggs that can be cracked, and then the primes.
pub fn nest(nest: [Egg]) -> Text {
  sorted = nest.sorted()
  whole = sorted.filter(egg => not eggs.is_prime(egg)).map(egg => "({egg})")
  primes = sorted.filter(egg => eggs.is_prime(egg)).map(egg => "{egg}")
  shown = if whole.is_empty() { "nothing to crack" } else { whole.join(" ") }
  if primes.is_empty() { shown } else { "{shown}   primes: {primes.join(" ")}" }
}

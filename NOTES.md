# Notes

## Open questions about the spec
- **What is a handicap variant?** Here it's a small change to the nest (an egg taken out, an egg
  added, or the other player going first) that leaves the student with a win. A weaker computer is
  a separate choice. The rules of cracking never change, so an egg's worth always means the same.
- **What is a fair nest?** Here it's one that the first player can win, but not by every crack. A
  mystery nest is fair in the other sense: a coin decides which player it favors, and the student
  chooses whether to go first.
- **Do students play each other?** The spec says that students take turns, and also that the
  computer plays. Both are offered, and the computer at full strength is the default.

## Rules that must always hold
1. Every crack uses two whole factors above one whose product is exactly the egg, and every such
   pair is accepted. So a prime can't be cracked.
2. A crack replaces one egg with its two factors, each grown by one, and leaves the rest alone.
3. Players take turns, every game ends, and the last player to crack an egg wins.
4. At full strength, the computer never lets a winning position slip.
5. A nest that's advertised as winnable, dealt or as a handicap, has a winning first move.
6. The coach tells the truth: a hint wins, and a missed win is reported just when one was missed.

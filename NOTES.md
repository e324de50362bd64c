# Notes

## Open questions about the spec
None.

## Rules that must always hold
1. Every crack uses two whole factors above one whose product is exactly the egg, and every such
   pair is accepted. So a prime can't be cracked.
2. A crack replaces one egg with its two factors, each grown by one, and leaves the rest alone.
3. Players take turns, every game ends, and the last player to crack an egg wins.
4. At full strength, the computer never lets a winning position slip. The perfect Hen keeps a win
   rather than make a table crack: in `nest 42` she plays 2 x 21, because 6 x 7 loses.
5. A nest that's advertised as winnable, dealt or as a handicap, has a winning first move. A
   handicap makes the change that it describes, and the player that it's for can win. While it's in
   force, `again` always gives a game that this player can win.
6. The coach tells the truth: a hint wins, and a missed win, by a crack or by the choice of side, is
   reported just when one was missed. A person's count is exactly what `review` shows for them.
7. The crack that a player typed is the one that's played. A foul or a question to the coach leaves
   the game as it was.
8. A refused line changes nothing, and no egg in play is ever above the largest, 999999999999.
9. A quiz's answer is marked right exactly when it wins, which is exactly when a sheet's key lists it.
10. A quiz's score counts exactly the questions that were answered right without `hint` or `why`.
11. A quiz or a sheet never disturbs the game: its nest, turn, cracks so far, opponent and handicap.
12. The tables guide only the Hen. A person may play any legal crack, and hints, `why`, trees,
    reviews, handicaps, marks and answer keys treat all cracks alike.
13. Until a list of handicaps is replaced or forgotten, each of its numbers gives exactly the
    handicap that it showed, and the player that it's for can win that game.

## Other rules that a player would notice
- A handicap is a small change to the nest (an egg taken out, an egg added, or the other player
  going first) that leaves the student with a win. A weaker computer is a separate choice. The rules
  of cracking never change, so an egg's worth always means the same.
- A fair nest is one that the first player can win, but not by every crack. A mystery nest is fair
  in the other sense: a coin decides which player it favors, and the student chooses whether to go
  first.
- A student plays the computer or a friend. The computer at full strength is the default.
- A dealt nest has different eggs, each a product from the times tables: two eggs from the tables up
  to 5 when easy, three up to 9 when medium, and four up to 12 when hard. In a winnable one, at most
  half of the first cracks win. `new`, `mystery`, `quiz` and `sheet` share one level, and keep the
  last that was named. So after `sheet hard`, the next `new` is hard too.
- Twin eggs count once when cracks are counted, and so do 3 x 4 and 4 x 3.
- A table crack has both factors 12 or less. When any egg in the nest offers one, the Hen makes one,
  unless that would break rule 4. Otherwise she picks among all the cracks.
- The sleepy Hen picks at random. The clever Hen does too, until no egg that can be cracked is above
  20, even one with no table crack, and then plays perfectly. Any Hen who can't win picks at random.
- A foul or a mistyped line is explained, and costs no turn. A thousands comma in a `nest`, `tree`,
  `quiz` or `sheet` line is reported ahead of any other complaint. Otherwise a `tree` line with too
  many words is told how to write one, whatever its numbers.
- The count of missed wins at the end of a game leaves out the Hen's. Between friends each
  player's are counted apart, Player 1 first. A player who missed none is left out, and if nobody
  missed any, there's no count.
- A nest of only primes is refused, since nobody would crack last.
- In a game, `second` works only before the first crack. `opponent` restarts the nest with the
  student, or Player 1, to move. So does `again` when no handicap is in force, even after `second`.
- While a handicap is in force, `again` restarts its nest with the player whom it had start. If
  that's the Hen, she cracks at once. Taking another handicap replaces it, and `new`, `mystery`,
  `opponent` and an accepted `nest` forget it. `second`, `undo` and refused lines leave it alone.
- `undo` takes back the last human crack and any reply by the Hen, even after the game has ended.
- Handicaps are listed for the nest as it stands, or the starting nest once the game is over. They
  take out one egg, put in a 4, 12 or 30, or swap who starts, and are listed only if they raise the
  share of winning first cracks or turn a loss into a win. Between friends they're listed for the
  player to move, or the loser.
- A tree says "as above" for an egg that it has already drawn in full, or at least as deep.
- If a line has several bad numbers, the leftmost decides the message. The largest egg doesn't limit
  a typed crack, a tree's depth or a handicap's number.
- The order in which a question's eggs were typed makes no difference: its `hint` and `why` name the
  same crack as its mark would.
- `quiz 10` is a quiz on the egg 10, and replaces the last quiz as any other does.
- A retry is a quiz of its own, so help that was taken before doesn't count against it, and the next
  `quiz missed` asks what the retry missed.
- During a quiz, a bad `quiz` or `sheet` line counts as mistyped, and is explained, as `nest 1` and
  `new silly` are. That includes `quiz 7`, though `nest 7` is told to finish the quiz first.
- In a quiz, an empty line or a bare `nest` repeats the question, as `look` does. `quit` gives no
  score.
- Dealing a quiz or a sheet draws on the seed, so later deals and the Hen's random picks may differ.
- The end of input quits, as `quit` does, with exit code 0. Nothing is saved.

# Notes

## Open questions about the spec
None.

## Rules that must always hold
1. Every crack uses two whole factors above one whose product is exactly the egg, so a prime can't
   be cracked. Every such pair that a player types is accepted, and is the crack that's played.
2. A crack replaces one egg with its two factors, each grown by one, and leaves the rest alone.
3. Players take turns, every game ends, and the last player to crack an egg wins.
4. At full strength, the computer never lets a winning position slip, even to keep to the times
   tables.
5. A nest that's advertised as winnable has a winning first move.
6. A handicap makes exactly the change that its number showed, for as long as that list lasts. The
   player that it's for can win its game, and every game that `again` starts while it's in force.
7. The coach tells the truth: a hint wins, and a missed win, by a crack or by the choice of side, is
   reported just when one was missed. A person's count is exactly what `review` shows for them.
8. A foul or any other refused line changes nothing, and asking the coach leaves the game as it was.
9. No egg in play is ever above the largest, 999999999999.
10. A quiz's answer is marked right exactly when it wins, which is exactly when a sheet's key lists
    it. The score counts exactly the questions that were answered right without `hint` or `why`.
11. A quiz or a sheet never disturbs the game: its nest, turn, cracks so far, opponent and handicap.

## Other rules that a player would notice
**Dealing**
- A dealt nest has different eggs, each a product from the times tables: two eggs from the tables up
  to 5 when easy, three up to 9 when medium, and four up to 12 when hard.
- `new`, `mystery`, `quiz` and `sheet` share one level, so after `sheet hard` the next `new` is hard.
- A coin decides which player a mystery nest favors.
- Dealing a quiz or a sheet draws on the seed, so later deals and the Hen's random picks may differ.

**Playing**
- `undo` works even after the game has ended.
- Twin eggs count once when cracks are counted, and so do 3 x 4 and 4 x 3.
- Between friends, the count of missed wins names Player 1 first. A player who missed none is left
  out, and if nobody missed any, there's no count.

**Handicaps**
- Handicaps are listed for the nest as it stands, or the starting nest once the game is over.
  Between friends they're listed for the player to move, or the loser.
- A handicap takes out one egg, puts in a 4, 12 or 30, or swaps who starts. It's listed only if it
  raises the share of winning first cracks or turns a loss into a win.

**Quizzes**
- The order in which a question's eggs were typed makes no difference: its `hint` and `why` name the
  same crack as its mark would.
- `quiz 10` is a quiz on the egg 10, and replaces the last quiz as any other does.
- A retry is a quiz of its own, so help that was taken before doesn't count against it, and the next
  `quiz missed` asks what the retry missed.
- During a quiz, a bad `quiz` or `sheet` line counts as mistyped, and is explained, as `nest 1` and
  `new silly` are. That includes `quiz 7`, though `nest 7` is told to finish the quiz first.
- In a quiz, an empty line or a bare `nest` repeats the question, as `look` does. `quit` gives no
  score.

**Reading lines**
- A thousands comma in a `nest`, `tree`, `quiz` or `sheet` line is reported ahead of any other
  complaint. Next, a `tree` line with too many words is told how to write one. Otherwise the leftmost
  bad number decides the message.
- The end of input quits, as `quit` does, with exit code 0. Nothing is saved.

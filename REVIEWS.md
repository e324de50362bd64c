# Reviews

## 2027-01-07, of babf17f
**No bug found.**

### What was tried, on the built program
- 600 random sittings (174,000 lines, 29,000 cracks by the Hen) against a separate model, with eggs
  up to a million. They mixed all four opponents, `second`, `undo`, `again`, handicaps, hints, `why`,
  reviews, quizzes, retries and sheets, and the model agreed throughout. The 20 given cases match.
- The worths, chicks and "as above" in the trees of every egg up to 1,000, at four depths. 900 dealt
  sheets each had ten different nests, five of them winnable. 2,344 of 4,657 mysteries were winnable.
- About 100 odd lines: signs, leading zeros, overflowing products, commas, stray slashes, CR LF, bad
  UTF-8, and mistakes during a quiz. Also extreme seeds, bad options, a folder as input, a line of
  300 MB, and the program piped into itself. None crashed it or got a wrong answer.
- The largest eggs. A hint on 963761198400, which has the most cracks, took 0.2 s, and its whole
  tree 0.7 s.

### For the owner to decide
README.md or NOTES.md already names each of these, at least in part.

1. **The perfect Hen still cracks outside the tables, to keep a win.** After `nest 42` and `second`
   she plays 2 x 21, though the ticket asks for 6 x 7, which loses. SPEC.md says that she never lets
   a win slip, so one of the two has to give (the open question in NOTES.md). In 3,000 games of `new`
   and `second` at each level, it happened in none on easy, 11% on medium and 13% on hard.
2. **`handicap` is slow on a very large nest,** and the only way out of the wait loses the sitting.
   On the 100 eggs from 999999999900 up it took 40 s, where `hint` took 1 s. README.md warns of that,
   but not of a crowd of small eggs: on the eggs from 2 up, it took 0.8 s for 2,000, 72 s for 10,000
   and 231 s for 15,000, where `hint` took 0.02 s. No student would type such a nest, so it isn't
   counted as a bug.
3. **`tree` gives away a quiz's answer, and costs no point.** In `quiz 12 30`, `tree 12 1` says that
   12 is worth 2, and `tree 30 1` that 2 x 15 leaves 2. Then `2 x 15` scores 1 of 1. The quiz ticket
   asked for trees to be free, but a teacher can't take a score as unaided.
4. **Taking a handicap in the middle of a game drops the starting nest and the cracks so far.** After
   `nest 12 30`, `5 x 6` and `handicap 1`, `review` says "No egg has been cracked yet", and neither
   `undo` nor `again` goes back to (12) (30). So a student who takes one after a slip can't review
   the slip. The list of handicaps does say that taking one starts a game.

# Reviews

## 2027-01-07, of babf17f
**No bug found.**

### What was tried, on the built program
- 600 random sittings (174,000 lines, 29,000 cracks by the Hen) against a separate model, with eggs
  up to a million. They mixed all four opponents, `second`, `undo`, `again`, handicaps, hints, `why`,
  reviews, quizzes, retries and sheets, and the model agreed throughout. The 20 given cases match.
- The worths, chicks and "as above" in the trees of every egg up to 1,000, at four depths. 900 dealt
  sheets each had ten different nests, five of them winnable. 2,344 of 4,657 mysteries were winnable.
- About 100 odd lines: signs, leading zeros, overflowing products, commas, stray slashes, CR LF, bad
  UTF-8, and mistakes during a quiz. Also extreme seeds, bad options, a folder as input, a line of
  300 MB, and the program piped into itself. None crashed it or got a wrong answer.
- The largest eggs. A hint on 963761198400, which has the most cracks, took 0.2 s, and its whole
  tree 0.7 s.

### For the owner to decide
README.md or NOTES.md already names each of these, at least in part.

1. **The perfect Hen still cracks outside the tables, to keep a win.** After `nest 42` and `second`
   she plays 2 x 21, though the ticket asks for 6 x 7, which loses. SPEC.md says that she never lets
   a win slip, so one of the two has to give (the open question in NOTES.md). In 3,000 games of `new`
   and `second` at each level, it happened in none on easy, 11% on medium and 13% on hard.
2. **`handicap` is slow on a very large nest,** and the only way out of the wait loses the sitting.
   On the 100 eggs from 999999999900 up it took 40 s, where `hint` took 1 s. README.md warns of that,
   but not of a crowd of small eggs: on the eggs from 2 up, it took 0.8 s for 2,000, 72 s for 10,000
   and 231 s for 15,000, where `hint` took 0.02 s. No student would type such a nest, so it isn't
   counted as a bug.
3. **`tree` gives away a quiz's answer, and costs no point.** In `quiz 12 30`, `tree 12 1` says that
   12 is worth 2, and `tree 30 1` that 2 x 15 leaves 2. Then `2 x 15` scores 1 of 1. The quiz ticket
   asked for trees to be free, but a teacher can't take a score as unaided.
4. **Taking a handicap in the middle of a game drops the starting nest and the cracks so far.** After
   `nest 12 30`, `5 x 6` and `handicap 1`, `review` says "No egg has been cracked yet", and neither
   `undo` nor `again` goes back to (12) (30). So a student who takes one after a slip can't review
   the slip. The list of handicaps does say that taking one starts a game.

## 2027-01-07, a second review, of 5b2924b
**No bug found.** The code is the same as in the first review, so this one looked elsewhere.

### What was tried, on the built program
- What the tickets said must not change. 600 random sittings between friends (25,000 cracks) printed
  just what older builds print: half against 38dbe9f, from before the Hen's times tables, and half
  against ddd8f13, from before quizzes. 300 seeds at each level open as in 38dbe9f, and repeat their
  sittings.
- Chance. Each Hen opened seven nests 3,000 times each, with twins and primes among them. She played
  just the cracks that README.md allows, about equally often. In 3,000 sheets at each level, each of
  the ten places was winnable 48% to 52% of the time. 200 hard starts with no seed all differed.
- Typing back the program's own advice. Following `why`, and going second in a lost nest, won all of
  600 games against the perfect Hen, some with 12-digit eggs. For 900 sheets, the last line and
  answers from the key scored 10 of 10. For every egg from 4 to 2,000, following "To open the eggs
  marked ..." ended in a tree with exactly the cracks that can hatch.
- Three whole games between friends, of 292 to 4,590 cracks, reviewed and then undone to the start.
  Each friend's count of missed wins matched `review`, and the starting nest came back. The slowest,
  on the ten largest eggs, took 8 s in all.
- A real terminal: backspace, an arrow key, Ctrl-U, Ctrl-C, Ctrl-D in mid-line and hanging up. Pasted
  text with brackets, no-break spaces, a byte order mark or full-width digits was refused as mistyped.
  With a full or closed output, or a closed input, the program says so and ends.

### For the owner to decide
These add to the first review's four. None is counted as a bug, since an owner could have wanted it.

1. **The coach never says that a student lost by choosing the wrong side,** though that choice is the
   point of `mystery`. With `--seed 1`, `mystery` deals (12) (15), which 2 x 6 wins. After `second`,
   `3 x 5` and `2 x 3`, the Hen has won, no missed win is counted, and `review` says "no crack would
   have won" of both the student's cracks. Likewise, at the start of `nest 6 6`, neither `hint` nor
   `why` says that `second` wins, and nor does `review` afterwards. A quiz explains both slips.
   README.md calls only a crack a missed win, but rule 6 in NOTES.md could be read as covering this.
2. **A second handicap is made on top of the first, and its number means something else by then.**
   After `nest 12 30 56`, `handicap` lists "1. Take out (12)" and "2. Take out (30)". A student who
   types `handicap 1`, changes their mind and types `handicap 2` gets "Take out (56)". That leaves
   (30), where they expected (12) (56). NOTES.md says that handicaps change the nest as it stands,
   but also that taking another "replaces" the first.
3. **`quiz 10` and `sheet 20` give one question, on that egg,** where a teacher might mean ten or
   twenty questions. That's as the quiz ticket asked. But the slip loses what the last quiz missed,
   even after `stop` at once: `sheet missed` then prints only (10).

# Cracking Number Eggs

A factoring duel for the terminal. Take turns to crack an egg into two factors above one. Both
factors grow by one as they hatch, primes can't be cracked, and the last player to crack an egg
wins. Play the Hen or a friend, ask the coach why a crack wins, take a quiz or print a worksheet.

    stet build
    tmp/main [--opponent sleepy|clever|perfect|friend] [--level easy|medium|hard] [--seed N]

Here the player typed the lines marked `>`:

    > nest 12 30
      Nest: (12) (30)
    Your turn.
    > why
    Each egg has a worth, paid in tokens of 1, 2, 4 and so on. Primes are worth 0.
      (12) is worth 2: [2]
      (30) is worth 3: [2][1]
    Equal tokens cancel in pairs, which leaves [1].
    Crack 30 = 2 x 15. Its chicks 3 and 16 are worth 0 and 2.
    That swaps [2][1] for [2], and then nothing is left over.
    Any reply leaves a token over. Pair them up each turn, and you'll crack last.
    > 5 x 6
    You cracked 30 = 5 x 6, and out came 6 and 7.
      Nest: (6) (12)   primes: 7
    The Hen cracked 12 = 2 x 6, and out came 3 and 7.
      Nest: (6)   primes: 3 7 7
    Your turn.

An egg's worth is its Sprague-Grundy value, and cancelling tokens is xor.

| Type | To |
|-|-|
| `3 x 4`, or `12 = 3 x 4` | crack an egg |
| `second`, `undo`, `look` | let the other player start, take back a crack, or see the nest |
| `new`, `new hard` | get a nest that you can win |
| `mystery`, `mystery hard` | get a nest where you work out whether to go first or second |
| `nest 12 30`, `again` | play a nest of your own, or the same one again with any handicap that you took |
| `opponent clever` | change who you play |
| `hint`, `why` | learn which egg to crack, or the whole reason |
| `tree 24`, `tree 24 3` | see an egg's hatching tree, two or three generations deep |
| `review` | see each crack so far, and the wins that were missed |
| `handicap`, `handicap 1` | list changes to the nest that favor you, or take one |
| `quiz`, `quiz hard`, `quiz 12 30 / 6 6` | take a quiz on ten dealt nests, or on your own |
| `quiz missed`, `stop` | retry the questions that scored no point, or end a quiz early |
| `sheet`, `sheet hard`, `sheet 12 30 / 6 6`, `sheet missed` | print a worksheet with an answer key |
| `rules`, `help`, `quit` | |

An egg is a whole number from 2 to 999999999999. A `nest`, `tree`, `quiz` or `sheet` line with a
larger one is refused. Even the largest takes under a second to work out. A nest of a hundred that
large takes about two seconds for a hint or a handicap, and so do the 100,000 eggs from 2 up.

Larger nests are still slow: a thousand of the largest eggs take about 15 seconds, and in a crowd of
small ones the wait grows with the square of their number. So is looking back over a long game of
huge eggs. `review` and the count at the end of a game judge each crack afresh, which takes nearly
half a second a crack while a hundred of the largest eggs are in the nest.

Write numbers without commas. In any of those lines, a comma with a digit just before it and
exactly three digits just after it refuses the whole line, as in `nest 2,048` or `nest 12,144`.
Other commas separate numbers, as in `nest 12,30`, `nest 12, 144` and `nest 12,1440`.

## How the Hen picks
A table crack has both factors 12 or less, so 8 x 12 is one and 2 x 13 isn't. When any egg in the
nest offers one, the Hen makes one, with a single exception below. When none does, she picks among
all the cracks. You may play any legal crack, and the coach and the quizzes treat them all alike.

- The sleepy Hen picks at random.
- The clever Hen does too, until no egg that can be cracked is above 20. Then she plays perfectly.
- The perfect Hen picks at random among those that win, or among them all if she can't win.

The exception is that the perfect Hen never gives up a win. If she can win but every table crack
loses, she plays a winning crack from outside the tables. So she cracks 56 as 7 x 8, which wins, but
42 as 2 x 21, because 6 x 7 loses.

## Choosing a side
Against any Hen, the wrong side is one missed win: letting her crack first when a crack wins, or
cracking first when none does. It's counted when the game ends, whoever wins, and `review` opens with
it once an egg has been cracked. Undoing the game's first crack takes it back. Until an egg is
cracked, `hint` and `why` tell you to type `second` if no crack wins. None of this applies to a
quiz's questions, or between friends.

## Handicaps
`handicap` lists small changes that favor you, and `handicap 2` starts a new game with the one that
the last list showed as 2: that change, to that list's nest, for that list's player, whatever has
been played since. To stack handicaps, type `handicap` again, which replaces the list. `new`,
`mystery`, `opponent`, an accepted `nest` and a `handicap` that offers nothing forget the list. With
no list, a number picks from what `handicap` would show now.

If no handicap would help once a game between friends is over, the loser is told that they can win
by going first.

## Quizzes and worksheets
`quiz` deals ten different nests in a random order: five as `new` would, and five that no crack
wins. It reads and remembers a level as `new` does. To set your own nests, put slashes between them.

    > quiz 12 30 / 6 6
    Question 1 of 2: (12) (30)
    Crack an egg to win, or type second.
    > 2 x 6
    Not quite: the reply 30 = 5 x 6 beats that. 30 = 2 x 15 wins.
    Question 2 of 2: (6) (6)
    Crack an egg to win, or type second.
    > second
    Right!
    Score: 1 of 2.
    Type quiz missed to retry 1.
    Back to your game.

Any winning crack is right, and `second` is right when none wins. The Hen doesn't play. `hint` and
`why` speak of the question's nest, and forfeit its point. Fouls and mistyped lines cost nothing,
`look` repeats the question, and `tree`, `rules`, `help` and `quit` work as ever. Other commands are
refused until the last answer or `stop` ends the quiz. The score is out of all its questions, and
`quiz missed` asks those that scored no point, answered or not. You can take a quiz before, during
or after a game, which waits as you left it.

`sheet` takes the same words as `quiz`, but starts nothing, and doesn't change what `quiz missed`
asks. Its key lists every winning crack.

    > sheet 9 15 / 6 6
    For each nest, write a winning crack, or second if there's none.
    1. (9) (15)
    2. (6) (6)

    Answer key
    1. 9 = 3 x 3, 15 = 3 x 5
    2. second
    To take it here, type quiz 9 15 / 6 6

## What's proved
These hold for every nest, and after any order of commands. "Can win" means can force a win,
whatever the other player does. The player to move can win just when the nest's tokens don't all
cancel, and that's proved too.

The proofs cover what the program works out, and what each command does to the game or the quiz.
Reading what you type is only tested. So is printing, including that a hint, a review or a sheet
shows the answer that was worked out. During a quiz the game waits, so the rules on `new`, `undo` and
the game's other commands apply only outside one.

**Cracks**
- A crack is accepted just when its two factors are above one and their product is an egg in the
  nest (the one you named, if you named one). The Hen's cracks follow the same rule.
- An accepted crack is played with the factors that you gave, for the player whose turn it was. It
  replaces that egg with its two factors, each grown by one, and changes no other egg.
- A foul or a question to the coach leaves the game, the handicap, the opponent and the level as they
  were.
- No egg is above 999999999999. That's checked whenever an egg is typed or hatches.
- Players take turns, no game can go on forever, and the winner is the one who cracked last.

**The Hen**
- She makes one crack whenever it's her turn and there's one to make, and never plays for a friend.
- The opponent changes only when you ask, and to the one that you asked for.
- When the perfect Hen can win, her crack leaves you unable to. The same goes for the clever Hen
  once no egg that can be cracked is above 20.
- The sleepy and clever Hens make a table crack whenever the nest offers one. So does the perfect
  Hen, unless her crack wins and no table crack would.

**Starting a game**
- `new` and `mystery` deal at the level that you name, or else the last one, and it's your turn. The
  nest has that level's number of eggs, all different and all from its times tables.
- A nest that's dealt as winnable has a winning first crack, and at most half of its first cracks
  win. That's checked on every deal: nests are drawn at random until one passes.
- `nest` starts the eggs that you gave. `opponent` restarts the game's starting nest, and so does
  `again` when there's no handicap. In each case you go first, or Player 1 does.
- `second` gives the first crack to the other player. A `second` after the first crack, or a nest of
  only primes, changes nothing.
- `undo` goes back to just before the last crack that a person made, with that person to move.

**The coach**
- The coach finds a winning crack whenever there is one, in the game's nest or the quiz question's.
- It calls a crack a missed win just when a win was there and the crack lost it. The better crack
  that it picks does win.
- It calls your choice of side a missed win just when you're playing the Hen, an egg has been cracked
  and the other side could win. If you went second, the first crack that it picks does win.
- A player's count of missed wins has each one that they missed, by a crack or by the choice of side,
  and nobody else's. The Hen's are never counted. If you lose to her, your count is at least one.
- A handicap makes just the change that its description names, and its counts of first cracks and
  of winning ones are right. A lost nest is always offered one.
- Once a handicap's game starts, the player that it's for can win, against the Hen or a friend.
- A number takes that handicap from the last list, for that list's player, and one that isn't on the
  list changes nothing. Only the commands named under Handicaps replace or forget the list.
- A handicap stays in force until another is taken, or until `new`, `mystery`, `opponent` or an
  accepted `nest`. Until then, `again` restarts its nest with the player whom it had start, and the
  player that it's for can win.

**Quizzes and sheets**
- An answer is marked right exactly when it wins. A key lists exactly the winning cracks, once each,
  by egg and then by smaller factor, and has none just when `second` is right.
- After a wrong answer, any crack or reply that you're shown does win. If several would, it's the
  one with the smallest egg, and then the smallest factor. You're told to go second only when no
  crack wins.
- The score counts exactly the questions that were answered right without `hint` or `why`, and
  `quiz missed` asks all the others, in order. Only a legal crack, `second`, `hint`, `why` and `stop`
  change a running quiz. A sheet starts none, and doesn't change what was missed.
- A quiz or a sheet leaves the game's nest, turn, cracks so far, opponent and handicap as they were.
- A dealt quiz or sheet has ten different nests of the level that you name, or else the last one.
  Five have a winning crack, with at most half of their cracks winning, and five have none. That's
  checked on every deal: nests are drawn at random until enough pass.

## What's only tested
- Reading the options and what you type, including which commas, eggs and quiz nests are refused,
  and that a mistyped line changes nothing.
- What's printed: the nest, whose turn it is, who won, why a crack was a foul, and the words and
  numbers in hints, reviews, handicaps, tokens and trees. That includes putting each friend's name
  beside their own count of missed wins, that `review` shows as many as were counted, and when `hint`
  and `why` tell you to type `second`.
- How questions, marks, scores and sheets are printed, and that a sheet's last line starts the same
  quiz.
- Which handicaps are listed, and that the list on the screen is the one that's remembered.
- That the sleepy Hen never looks ahead, and that the clever one doesn't while an egg that can be
  cracked is above 20.
- All that rests on chance: that a deal turns up at all, that mystery nests are balanced, that a quiz
  is shuffled, that a Hen picks among all the cracks that she may, and that a seed repeats a sitting.
- That a few of the largest eggs, a crowd of small ones or a long quiz are answered quickly.
- That the game doesn't crash. Overflow and indexes that aren't proved safe are checked as it runs.

The tests compare with a plain search of the whole game. src/session.tests plays long random
sittings against a model, line by line. test/duel.py plays 60 games against the built program, and
test/crowd.py times it on a nest of 2,000 eggs, on a few of the largest, and on a quiz of 100,000
questions. test/handicaps.py checks that a handicap costs about as much as a hint, on nests from a
hundred of the largest eggs to 50,000 small ones.

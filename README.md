# Cracking Number Eggs

This is a factoring game for students who know their times tables. You play it in a terminal, against
a friend or against the computer, who is called the Hen. A coach can explain why a move wins, and a
teacher can set a quiz or print a worksheet.

## How to play
A game starts with a nest of eggs, and each egg is a number. Two players take turns to crack an egg
into two factors above one. Both factors grow by one as they hatch, so cracking 12 = 3 x 4 puts 4 and
5 in the nest. Primes can't be cracked, and the last player to crack an egg wins.

To play the game below, run its two commands, and then type what follows each `>`. The seed makes
the game repeat exactly, so leave it out when you want a random nest.

    $ stet build
    $ tmp/main --seed 2
    CRACKING NUMBER EGGS
    Take turns to crack an egg into two factors above one. Both factors grow by
    one as they hatch, so cracking 12 = 3 x 4 puts 4 and 5 in the nest.
    Primes can't be cracked. The last player to crack an egg wins.
    Type a crack as its two factors, like 3 x 4, or type help.

    The Hen plays perfectly. Give her one chance, and she'll take it.
    A new easy nest. It's winnable, if you find the right first crack.
      Nest: (8) (16)
    Your turn.
    > why
    Each egg has a worth, paid in tokens of 1, 2, 4 and so on. Primes are worth 0.
      (8) is worth 1: [1]
      (16) is worth 2: [2]
    Equal tokens cancel in pairs, which leaves [2][1].
    Crack 16 = 2 x 8. Its chicks 3 and 9 are worth 0 and 1.
    That swaps [2] for [1], and then nothing is left over.
    Any reply leaves a token over. Pair them up each turn, and you'll crack last.
    > 2 x 8
    You cracked 16 = 2 x 8, and out came 3 and 9.
      Nest: (8) (9)   primes: 3
    The Hen cracked 9 = 3 x 3, and out came 4 and 4.
      Nest: (4) (4) (8)   primes: 3
    Your turn.
    > 2 x 4
    You cracked 8 = 2 x 4, and out came 3 and 5.
      Nest: (4) (4)   primes: 3 3 5
    The Hen cracked 4 = 2 x 2, and out came 3 and 3.
      Nest: (4)   primes: 3 3 3 3 5
    Your turn.
    > 2 x 2
    You cracked 4 = 2 x 2, and out came 3 and 3.
      Nest: nothing to crack   primes: 3 3 3 3 3 3 5
    You cracked the last egg and won!
    Type again or new.

Each of those three cracks left the tokens in pairs, so the Hen never had a chance. A mathematician
would call an egg's worth its Sprague-Grundy value, and cancelling tokens xor.

| Type | To |
|-|-|
| `3 x 4`, `12 = 3 x 4` | crack an egg |
| `second` | let the other player make the first crack |
| `undo` | take back your last crack, and any reply by the Hen |
| `new`, `new hard` | get a nest that you can win, at the level easy, medium or hard |
| `mystery`, `mystery hard` | get a nest where you work out whether to go first or second |
| `nest 12 30`, `again` | play a nest of your own, or the same one again |
| `opponent clever` | play the sleepy, clever or perfect Hen, or a friend |
| `hint`, `why` | learn which egg to crack, or the whole reason |
| `tree 24`, `tree 24 3` | see an egg's hatching tree, two or three generations deep |
| `review` | see each crack so far, and the wins that were missed |
| `handicap`, `handicap 1` | list changes to the nest that favor you, or take one |
| `quiz`, `quiz hard`, `quiz 12 30 / 6 6` | take a quiz on ten dealt nests, or on your own |
| `quiz missed`, `stop` | retry the questions that scored no point, or end a quiz early |
| `sheet`, `sheet hard`, `sheet 12 30 / 6 6`, `sheet missed` | print a worksheet with an answer key |
| `look`, `rules`, `help`, `quit` | see the nest, the rules or the commands, or leave |

A foul or a mistyped line is explained, and costs no turn. You start on an easy nest against the
perfect Hen, unless you give options such as `--level hard` and `--opponent friend`.

### How the Hen plays
- The sleepy Hen cracks at random.
- The clever Hen does too, until no egg that can be cracked is above 20. Then she plays perfectly.
- The perfect Hen picks at random among the cracks that win, or among them all if she can't win.

Every Hen makes a table crack, with both factors 12 or less, whenever the nest offers one. The only
exception is that the perfect Hen never gives up a win, so she cracks 42 as 2 x 21, because 6 x 7
loses. You may play any legal crack, and the coach and the quizzes treat them all alike.

## What's proved
Stet's prover has checked these rules for every nest and every order of commands. "Can win" means
can force a win, whatever the other player does. During a quiz the game waits, so the rules on its
commands apply only outside one.

**Cracks**
- A crack is accepted just when its two factors are above one and their product is an egg in the
  nest, which has to be the one you named if you named one. It replaces that egg with those factors,
  each grown by one, and changes no other egg.
- Players take turns, every game ends, and the winner is the one who cracked last.
- The player to move can win just when the nest's tokens don't all cancel.
- Making a foul or asking the coach leaves the game as it was.
- No egg is above 999999999999. That's checked whenever an egg is typed or hatches.

**The Hen**
- She makes one legal crack on each of her turns, and never plays for a friend. The opponent changes
  only when you ask.
- When the perfect Hen can win, her crack leaves you unable to. The same goes for the clever Hen
  once no egg that can be cracked is above 20.
- She makes a table crack whenever there is one, with only the exception above.

**Starting a game**
- `new` and `mystery` deal different eggs from the times tables of the level that you name, or else
  of the last level.
- A nest that's dealt as winnable has a winning first crack, and at most half of its first cracks
  win. That's checked on every deal, since nests are drawn until one passes.
- `nest` starts the eggs that you gave, unless they're all prime. `opponent` goes back to the
  starting nest, and so does `again` when there's no handicap. You then go first, or Player 1 does.
- `second` gives the first crack to the other player, and changes nothing after that crack. `undo`
  goes back to just before the last crack that a person made.

**The coach**
- The coach finds a winning crack whenever there is one.
- It calls a crack a missed win just when a win was there and the crack lost it. It calls your choice
  of side one just when you gave the Hen the winning side. Any better crack that it picks does win.
- A person's count of missed wins has just the ones that they missed. If you lose to the Hen, your
  count is at least one.
- A handicap makes just the change that it names, its counts of cracks are right, and the player that
  it's for can win, even after `again`. A lost nest is always offered one.
- Handicaps and their lists are picked from, kept and forgotten as the fine print says.

**Quizzes and sheets**
- An answer is marked right exactly when it wins, and a key lists exactly the winning cracks. A hint
  or a wrong answer gets the first of those, and you're told to go second only when there are none.
  Any reply that's said to beat your answer does win.
- The score counts exactly the questions that were answered right without `hint` or `why`, and
  `quiz missed` asks all the others, in order.
- A quiz or a sheet leaves your game as it was.
- A dealt quiz or sheet has ten different nests: five that `new` could deal, and five that no crack
  wins. That's checked on every deal, since nests are drawn until enough pass.

## What's only tested
- Reading the options and what you type is only tested, including which lines are refused.
- So is printing, including that a hint, a tree, a review, a list of handicaps, a mark or a sheet
  shows what was worked out.
- Tests alone check which handicaps are listed, which winning crack the coach picks in a game, and
  when it tells you to type `second`.
- They also check that the weaker Hens overlook the wins that they should.
- All that rests on chance is only tested: that a deal turns up at all, that mystery nests are
  balanced, that a quiz is shuffled, that the Hen's picks vary, and that a seed repeats a sitting.
- So are the game's speed, and that it doesn't crash.

The tests compare the program with a plain search of the whole game, and with a model of long random
sittings. The scripts in test/ play 60 games against the built program, and time it on huge nests.
To check everything, run `stet prove --thorough` and `stet test --thorough --scripts`.

## The fine print
**Advice.** When several eggs have a winning crack, the coach picks the oldest in a game, so
`nest 15 9` hints at 15 and `nest 9 15` at 9. In a quiz it picks the smallest egg. Either way, it
then picks the smallest factor that wins.

**Choosing a side.** Against any Hen, it's one missed win to let her start when a crack wins, or to
start when none does. That's counted when the game ends, whoever wins, and `review` opens with it
once an egg has been cracked. Undoing the first crack takes it back. Until an egg is cracked, `hint`
and `why` tell you to type `second` if no crack wins. None of this applies in a quiz, or between
friends.

**Handicaps.** `handicap 2` starts a new game with the change that the last list showed as 2, on
that list's nest and for its player, whatever has been played since. With no list, it picks from what
`handicap` would show now. To stack handicaps, list them again. `again` restarts a handicap's game,
with the same player starting, until you take another or it's forgotten. `new`, `mystery`, `opponent`
and an accepted `nest` forget both the handicap and the list, and a `handicap` that offers nothing
forgets the list. A beaten friend whom no handicap would help is told to go first.

**Quizzes and sheets.** Answer each question with a winning crack, or with `second` if there's none.
`hint` and `why` forfeit the question's point, but fouls and mistyped lines cost nothing. `look`
repeats the question, and `tree`, `rules`, `help` and `quit` work as ever. Other commands are refused
until the last answer or `stop` ends the quiz. The score is out of all its questions, answered or
not. `sheet` starts nothing, and doesn't change what `quiz missed` asks. Its last line is the command
that takes it as a quiz.

**Numbers.** An egg is a whole number from 2 to 999999999999, written without commas. A `nest`,
`tree`, `quiz` or `sheet` line is refused if it has a larger egg, or a comma with a digit just before
it and exactly three just after it, as in `nest 2,048` or `nest 12,144`. Other commas separate
numbers, as in `nest 12,30` and `nest 12, 144`.

**What's still slow.** Even the largest egg takes under a second. A hint or a handicap takes about
two seconds on a hundred that large, or on the 100,000 eggs from 2 up. A thousand of the largest take
about 15 seconds, and in a crowd of small ones the wait grows with the square of their number.
`review` and the count at the end of a game judge each crack afresh, which takes nearly half a second
a crack while a hundred of the largest eggs are in the nest.

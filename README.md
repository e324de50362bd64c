# Cracking Number Eggs

A factoring duel for the terminal. Take turns to crack an egg into two factors above one. Both
factors grow by one as they hatch, primes can't be cracked, and the last player to crack an egg
wins. Play the Hen or a friend, and ask the coach why a crack wins.

    stet build
    tmp/main [--opponent sleepy|clever|perfect|friend] [--level easy|medium|hard] [--seed N]

Here the player typed the lines marked `>`:

    > nest 12 30
      Nest: (12) (30)
    Your turn.
    > why
    Each egg has a worth, paid in tokens of 1, 2, 4 and so on. Primes are worth 0.
      (12) is worth 2: [2]
      (30) is worth 3: [2][1]
    Equal tokens cancel in pairs, which leaves [1].
    Crack 30 = 2 x 15. Its chicks 3 and 16 are worth 0 and 2.
    That swaps [2][1] for [2], and then nothing is left over.
    Any reply leaves a token over. Pair them up each turn, and you'll crack last.
    > 5 x 6
    You cracked 30 = 5 x 6, and out came 6 and 7.
      Nest: (6) (12)   primes: 7
    The Hen cracked 12 = 2 x 6, and out came 3 and 7.
      Nest: (6)   primes: 3 7 7
    Your turn.

An egg's worth is its Sprague-Grundy value, and cancelling tokens is xor.

| Type | To |
|-|-|
| `3 x 4`, or `12 = 3 x 4` | crack an egg |
| `second`, `undo`, `look` | let the other player start, take back a crack, or see the nest |
| `new`, `new hard` | get a nest that you can win |
| `mystery`, `mystery hard` | get a nest where you work out whether to go first or second |
| `nest 12 30`, `again` | play a nest of your own, or the same one again with any handicap that you took |
| `opponent clever` | change who you play |
| `hint`, `why` | learn which egg to crack, or the whole reason |
| `tree 24`, `tree 24 3` | see an egg's hatching tree, two or three generations deep |
| `review` | see each crack so far, and the wins that were missed |
| `handicap`, `handicap 1` | list changes to the nest that favor you, or take one |
| `rules`, `help`, `quit` | |

An egg is a whole number from 2 to 999999999999. A `nest` or `tree` line with a larger one is
refused. Even the largest takes under a second to work out, but a nest of a hundred that large takes
about a minute for a hint and a handicap.

Write numbers without commas. In a `nest` or `tree` line, a comma with a digit just before it and
exactly three digits just after it refuses the whole line, as in `nest 2,048` or `nest 12,144`.
Other commas separate numbers, as in `nest 12,30`, `nest 12, 144` and `nest 12,1440`.

## What's proved
These hold for every nest, and after any order of commands. "Can win" means what the rules say,
against any replies, and worths are proved to tell exactly that. The proofs start once a line has
been read as a command, and stop at the state of the game, short of what's printed.

**Cracks**
- A crack is accepted just when its two factors are above one and their product is an egg in the
  nest (the one you named, if you named one). The Hen's cracks follow the same rule.
- An accepted crack is played with the factors that you gave, for the player whose turn it was. It
  replaces that egg with its two factors, each grown by one, and changes no other egg.
- A foul or a question to the coach leaves the game, the handicap, the opponent and the level as they
  were.
- No egg is above 999999999999. That's checked whenever an egg is typed or hatches.
- Players take turns, no game can go on forever, and the winner is the one who cracked last.

**The Hen**
- She makes one crack whenever it's her turn and there's one to make, and never plays for a friend.
- The opponent changes only when you ask, and to the one that you asked for.
- When the perfect Hen can win, her crack leaves you unable to. The same goes for the clever Hen
  once no egg that can be cracked is above 20.

**Starting a game**
- `new` and `mystery` deal at the level that you name, or else the last one, and it's your turn. The
  nest has that level's number of eggs, all different and all from its times tables.
- A nest that's dealt as winnable has a winning first crack, and at most half of its first cracks
  win. That's checked on every deal: nests are drawn at random until one passes.
- `nest`, `again`, `opponent` and `second` start the right nest with the right player. A nest of
  only primes, or a `second` after the first crack, changes nothing.
- `undo` goes back to just before the last crack that a person made, with that person to move.

**The coach**
- The coach finds a winning crack in the nest that's in play whenever there is one. It judges a
  crack a missed win just when a win was there and the crack lost it, and the better crack that it
  picks does win. A player's count of missed wins has each one that they missed and nobody else's,
  and the Hen's are never counted.
- A handicap makes just the change that its description names, and its counts of first cracks and
  of winning ones are right. A lost nest is always offered one.
- Once a handicap's game starts, the player that it's for can win, against the Hen or a friend.
- A handicap stays in force until another is taken, or until `new`, `mystery`, `opponent` or an
  accepted `nest`. Until then, `again` restarts its nest with the player whom it had start, and the
  player that it's for can win.

## What's only tested
- Reading the options and what you type, including which commas and eggs are refused, and that a
  mistyped line changes nothing.
- What's printed: the nest, whose turn it is, who won, why a crack was a foul, and the words and
  numbers in hints, reviews, handicaps, tokens and trees. That includes putting each friend's name
  beside their own count of missed wins.
- Which handicaps are listed, and that `handicap 2` takes the one that's listed as 2 for the nest as
  it stands.
- That the sleepy Hen never looks ahead, and that the clever one doesn't while an egg that can be
  cracked is above 20.
- All that rests on chance: that a deal turns up at all, that mystery nests are balanced, that a Hen
  picks among all the cracks that she may, and that a seed repeats a sitting.
- That a few of the largest eggs, or a crowd of small ones, are answered quickly.
- That the game doesn't crash. Overflow and indexes that aren't proved safe are checked as it runs.

The tests compare with a plain search of the whole game. src/session.tests plays long random
sittings against a model, line by line. test/duel.py plays 60 games against the built program, and
test/crowd.py times it on a nest of 2,000 eggs, and on a few of the largest.

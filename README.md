# Cracking Number Eggs

A factoring duel for the terminal. Take turns to crack an egg into two factors above one. Both
factors grow by one as they hatch, primes can't be cracked, and the last player to crack an egg
wins. Play the Hen or a friend, and ask the coach why a crack wins.

    stet build
    tmp/main [--opponent sleepy|clever|perfect|friend] [--level easy|medium|hard] [--seed N]

Here the player typed the lines marked `>`:

    > nest 12 30
      Nest: (12) (30)
    Your turn.
    > why
    Each egg has a worth, paid in tokens of 1, 2, 4 and so on. Primes are worth 0.
      (12) is worth 2: [2]
      (30) is worth 3: [2][1]
    Equal tokens cancel in pairs, which leaves [1].
    Crack 30 = 2 x 15. Its chicks 3 and 16 are worth 0 and 2.
    That swaps [2][1] for [2], and then nothing is left over.
    Any reply leaves a token over. Pair them up each turn, and you'll crack last.
    > 5 x 6
    You cracked 30 = 5 x 6, and out came 6 and 7.
      Nest: (6) (12)   primes: 7
    The Hen cracked 12 = 2 x 6, and out came 3 and 7.
      Nest: (6)   primes: 3 7 7
    Your turn.

An egg's worth is its Sprague-Grundy value, and cancelling tokens is xor.

| Type | To |
|-|-|
| `3 x 4`, or `12 = 3 x 4` | crack an egg |
| `second`, `undo`, `look` | let the other player start, take back a crack, or see the nest |
| `new`, `new hard` | get a nest that you can win |
| `mystery`, `mystery hard` | get a nest where you work out whether to go first or second |
| `nest 12 30`, `again` | play a nest of your own, or the same one again |
| `opponent clever` | change who you play |
| `hint`, `why` | learn which egg to crack, or the whole reason |
| `tree 24`, `tree 24 3` | see an egg's hatching tree, two or three generations deep |
| `review` | see each crack so far, and the wins that were missed |
| `handicap`, `handicap 1` | list changes to the nest that favor you, or take one |
| `rules`, `help`, `quit` | |

An egg can be any whole number from 2 that fits in 63 bits. One of 12 digits takes under a second
to work out, one of 15 takes seconds, and one of 19 can take far longer than a minute.

## What's proved
These hold for every nest. "Can win" means what the rules say, against any replies, and worths are
proved to tell exactly that.
- A crack is accepted just when its two factors are above one and their product is an egg in the
  nest (the one you named, if you named one). The Hen's cracks follow the same rule.
- A crack replaces that egg with its two factors, each grown by one, and changes no other egg.
- Players take turns, no game can go on forever, and the winner is the one who cracked last.
- When the perfect Hen can win, her crack leaves you unable to.
- A nest that's dealt as winnable has a winning first crack, and it's your turn. Nests are drawn at
  random until one passes that check, and that one turns up is only tested.
- The coach finds a winning crack whenever there is one. It judges a crack a missed win just when a
  win was there and the crack lost it, and the better crack that it picks does win.
- Each handicap's nest is a win for whoever goes first, or for "go second", whoever goes second.

## What's only tested
Reading what you type, and all that's printed: the wording of hints and reviews, the tokens and the
trees. Also the weaker Hens, the balance of mystery nests, how many first cracks win in a dealt nest
or a handicap, and seating the right player after a handicap or an undo. The tests compare with a
plain search of the whole game, and test/duel.py plays 60 games against the built program.

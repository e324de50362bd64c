#!/usr/bin/env python3
"""Gives the built program a crowded nest and the largest eggs, on which no command should be slow."""
import itertools
import os
import subprocess

crowded = "nest " + " ".join(str(egg) for egg in range(2, 2002))

# The largest egg, the largest prime and the egg with the most cracks, beside some small ones.
largest = "nest 999999999999 999999999989 963761198400 4 6"

cases = [
    (["hint"], "Type why to see"),
    (["why"], "Equal tokens cancel"),
    (["second"], "The Hen cracked"),
    (["2 x 2", "review"], "You cracked 4 = 2 x 2: "),
    (["2 x 2", "undo"], "Took back 4 = 2 x 2."),
    (["handicap"], "  1. Take out"),
    (["handicap 1"], "\nTake out"),
    (["tree 999999999999"], "(999999999999) worth "),
]

for nest, (lines, expected) in itertools.product([crowded, largest], cases):
    game = subprocess.run(
        [os.environ["PROGRAM"], "--seed", "7"],
        input="\n".join([nest, *lines]),
        capture_output=True,
        text=True,
        check=True,
        timeout=20,
    )
    assert expected in game.stdout, lines

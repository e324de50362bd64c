#!/usr/bin/env python3
"""Gives the built program a crowded nest and the largest eggs, on which no command should be slow."""
import itertools
import re

from program import nest_line, play

crowded = nest_line(range(2, 2002))

# The largest egg, the largest prime and the egg with the most cracks, beside some small ones.
largest = "nest 999999999999 999999999989 963761198400 4 6"

cases = [
    (["hint"], "Type why to see"),
    (["why"], "Equal tokens cancel"),
    (["second"], "The Hen cracked"),
    (["2 x 2", "review"], "You cracked 4 = 2 x 2: "),
    (["2 x 2", "undo"], "Took back 4 = 2 x 2."),
    (["handicap"], "  1. Take out"),
    (["handicap 1"], "\nTake out"),
    (["tree 999999999999"], "(999999999999) worth "),
]

for nest, (lines, expected) in itertools.product([crowded, largest], cases):
    assert expected in play([nest, *lines]), lines

for nest in [crowded, largest]:
    key = play([nest.replace("nest", "sheet")]).splitlines()[-2]
    answer = key.removeprefix("1. ").split(", ")[-1]
    assert "Right, with help." in play([nest.replace("nest", "quiz"), "hint", "why", answer])

# The Hen starts on the egg with the most cracks, and on a thousand eggs, which her crack makes 1,001.
assert "The Hen cracked 963761198400" in play(["nest 963761198400", "second"])
*_, shown, prompt = play([nest_line(range(2, 1002)), "second"]).splitlines()
assert len(re.findall(r"\d+", shown)) == 1001 and prompt == "Your turn."

# Each answer in a long quiz should take no longer than in a short one.
printed = play(["quiz " + " / ".join(["12 / 6"] * 50_000), *["second"] * 100_000, "sheet missed"])
assert "Score: 50000 of 100000." in printed and "\n50000. 12 = 2 x 6\n" in printed

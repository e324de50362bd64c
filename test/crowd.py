#!/usr/bin/env python3
"""Gives the built program a crowded nest, on which no command should take more than a few seconds."""
import os
import subprocess

nest = "nest " + " ".join(str(egg) for egg in range(2, 2002))

for lines, expected in [
    (["hint"], "Type why to see"),
    (["why"], "Equal tokens cancel"),
    (["second"], "The Hen cracked"),
    (["2 x 2", "review"], "You cracked 4 = 2 x 2: "),
    (["2 x 2", "undo"], "Took back 4 = 2 x 2."),
    (["handicap"], "  1. Take out"),
    (["handicap 1"], "\nTake out"),
]:
    game = subprocess.run(
        [os.environ["PROGRAM"], "--seed", "7"],
        input="\n".join([nest, *lines]),
        capture_output=True,
        text=True,
        check=True,
        timeout=20,
    )
    assert expected in game.stdout, lines

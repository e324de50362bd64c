#!/usr/bin/env python3
"""Plays the built program a line at a time, and checks what it prints with a solver of its own."""
import functools
import os
import random
import re
import subprocess


def cracks(nest):
    return [(egg, a, egg // a) for egg in nest for a in range(2, egg) if egg % a == 0]


def hatch(nest, crack):
    egg, a, b = crack
    after = nest + [a + 1, b + 1]
    after.remove(egg)
    return sorted(after)


def can_win(nest):
    return search(tuple(egg for egg in nest if cracks([egg])))


@functools.cache
def search(nest):
    return any(not can_win(hatch(list(nest), crack)) for crack in cracks(nest))


def hens_cracks(nest):
    """The perfect Hen keeps to the times tables, unless that would lose her a win."""
    good = [crack for crack in cracks(nest) if not can_win(hatch(nest, crack))] or cracks(nest)
    return [(egg, a, b) for egg, a, b in good if a <= 12 and b <= 12] or good


game = subprocess.Popen(
    [os.environ["PROGRAM"], "--seed", "7"], stdin=subprocess.PIPE, stdout=subprocess.PIPE, text=True
)


def listen():
    """Returns all that's printed up to the student's next turn, and the last nest in it."""
    said = ""
    while not said.endswith(("Your turn.\n", "Type again or new.\n")):
        line = game.stdout.readline()
        assert line, f"the game ended after: {said}"
        said += line
    shown = re.findall(r"Nest: (.*)", said)[-1]
    return said, sorted(int(egg) for egg in re.findall(r"\d+", shown))


def say(line):
    print(line, file=game.stdin, flush=True)
    return listen()


def duel(level, slip_chance, rng):
    """A student who never slips has to win, and one who slips once has to lose."""
    said, nest = say(f"new {level}")
    assert "winnable" in said and can_win(nest), said
    has_slipped = False
    while cracks(nest):
        winning = [crack for crack in cracks(nest) if not can_win(hatch(nest, crack))]
        is_careful = winning and rng.random() >= slip_chance
        crack = rng.choice(winning if is_careful else cracks(nest))
        has_slipped = has_slipped or crack not in winning
        expected = hatch(nest, crack)

        said, nest = say(f"{crack[1]} x {crack[2]}")
        if cracks(expected):
            reply = re.search(r"The Hen cracked (\d+) = (\d+) x (\d+)", said)
            crack = tuple(int(number) for number in reply.groups())
            assert crack in hens_cracks(expected), said
            expected = hatch(expected, crack)
        assert nest == expected, said

    assert f"{'The Hen' if has_slipped else 'You'} cracked the last egg" in said, said
    assert ("spotted 1 missed win" in said) == has_slipped, said


listen()
rng = random.Random(1)
for level in ["easy", "medium", "hard"]:
    for slip_chance in [0, 0.3] * 10:
        duel(level, slip_chance, rng)

game.stdin.close()
assert game.wait() == 0

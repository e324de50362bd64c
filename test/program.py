"""Runs the built program, for the scripts beside this file."""
import os
import subprocess


def nest_line(eggs):
    return "nest " + " ".join(str(egg) for egg in eggs)


def play(lines, seed=7, timeout=20):
    """Returns what's printed. It fails if the program does, or outlasts the timeout's seconds."""
    return subprocess.run(
        [os.environ["PROGRAM"], "--seed", str(seed)],
        input="\n".join(lines),
        capture_output=True,
        text=True,
        check=True,
        timeout=timeout,
    ).stdout

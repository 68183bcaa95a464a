#!/usr/bin/env python3
"""Runs the built program on long phrases for slow feet, in which every note can be played."""

import os
import subprocess

OPENING = [f"1 {1 + eighth / 2} C3" for eighth in range(8)] + ["2 1 E4 G4 C5 E5"]


def sixteenths(pitch, count, from_bar):
    return [f"{from_bar + at // 16} {1 + at % 16 / 4} {pitch}" for at in range(count)]


def new_scores(lines):
    """Returns the new assignment's effort, its unplayable notes, and any further scores."""
    done = subprocess.run([os.environ["PROGRAM"]], input="\n".join(lines), text=True, capture_output=True, check=True)
    return [int(word) for word in done.stdout.split("\n\n")[1].splitlines()[2].split()[2:]]


scores = new_scores(["feet speed 200", *OPENING, *sixteenths("C4", 3000, from_bar=3)])
assert scores[1] == 0, scores

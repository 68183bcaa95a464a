#!/usr/bin/env python3
"""Runs the built program on long phrases for slow feet, in which every note can be played."""

import os
import resource
import subprocess

OPENING = [f"1 {1 + eighth / 2} C3" for eighth in range(8)] + ["2 1 E4 G4 C5 E5"]
MOST_MEGABYTES = 150


def sixteenths(pitch, count, from_bar):
    return [f"{from_bar + at // 16} {1 + at % 16 / 4} {pitch}" for at in range(count)]


def new_scores(lines):
    """Returns the new assignment's effort, its unplayable notes, and any further scores."""
    text = "\n".join(lines)
    done = subprocess.run([os.environ["PROGRAM"]], input=text, text=True, capture_output=True, check=True, timeout=90)
    megabytes = resource.getrusage(resource.RUSAGE_CHILDREN).ru_maxrss // 1024
    assert megabytes < MOST_MEGABYTES, megabytes
    return [int(word) for word in done.stdout.split("\n\n")[1].splitlines()[2].split()[2:]]


scores = new_scores(["feet speed 200", *OPENING, *sixteenths("C4", 3000, from_bar=3)])
assert scores[1] == 0, scores

for count, effort in [(3000, 85_332), (10_000, 283_082)]:
    scores = new_scores(["feet speed 100", "spare RF", *OPENING, *sixteenths("C4", count, from_bar=3)])
    assert scores == [effort, 0, 1], scores

# The right foot has to stay off all the B3s for the sake of the chord, which is too far ahead for
# the search to foresee. So it's sparing that foot that saves the last unplayable note.
opening = [*sixteenths("B3", 96, from_bar=1), "7 1 G4 C5 E5"]
scores = new_scores(["feet speed 1", "feet stroke 100", "spare RF", *opening, *sixteenths("C4", 3000, from_bar=8)])
assert scores[1:] == [0, 1], scores

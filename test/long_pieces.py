#!/usr/bin/env python3
"""Runs the built program on long pieces, and checks what it prints against her module."""

import collections
import dataclasses
import os
import pathlib
import random
import re
import subprocess
import sys

sys.dont_write_bytecode = True
sys.path.insert(0, str(pathlib.Path(__file__).resolve().parent.parent / "legacy"))

import carillon

LETTERS = "C C# D D# E F F# G G# A A# B".split()
BELLS, PEDALS = [48, *range(50, 97)], [48, *range(50, 68)]
LIMIT = 300

Note = collections.namedtuple("Note", "ms pitch marking written")


def compose(count, tempo, step, pitches_at, marked_share):
    """Makes about `count` notes, with a chord from `pitches_at` every `step` sixteenths."""
    notes, sixteenth = [], 0
    while len(notes) < count:
        for pitch in sorted(set(pitches_at(sixteenth))):
            marking = random.choice(list(carillon.PARTNER)) if random.random() < marked_share else None
            name = f"{LETTERS[pitch % 12]}{pitch // 12 - 1}"
            written = [str(sixteenth // 16), f"{sixteenth % 16 / 4 + 1:g}", name]
            notes.append(Note(sixteenth * 15_000 // tempo, pitch, marking, written))
        sixteenth += step
    return notes


def run(notes, tempo, hand_speed, tune="none", spared=None):
    """Returns the rows of the note list, the scores and the demanding bars."""
    lines = [" ".join(note.written) + (f":{note.marking}" if note.marking else "") for note in notes]
    lines += [f"spare {spared}"] if spared else []
    random.shuffle(lines)
    text = "\n".join([f"tempo {tempo}", f"limit {LIMIT}", f"hands speed {hand_speed}", f"tune {tune}", *lines])
    done = subprocess.run([os.environ["PROGRAM"]], input=text, text=True, capture_output=True, check=True)
    listing, scores, demanding = done.stdout.split("\n\n")
    return [line.split() for line in listing.splitlines()[1:]], scores, demanding


def unplayable_marked(rows):
    return sum(row[3] == "-" and "marked" in row for row in rows)


def unplayable_tune(rows):
    return sum(row[3] == "-" and "tune," in row for row in rows)


def standing(rows, spared):
    """The four counts, and the notes that the spared limb plays."""
    unplayable = [row for row in rows if row[3] == "-"]
    undoubled = sum("double," not in row for row in unplayable)
    return unplayable_marked(rows), unplayable_tune(rows), len(unplayable), undoubled, sum(row[3] == spared for row in rows)


def check(notes, tempo, hand_speed=carillon.HER_HANDS.speed, tune="none", spared=None):
    """Returns the (effort, unplayable) of the old split and of the new assignment."""
    rows, scores, demanding = run(notes, tempo, hand_speed, tune, spared)
    alone, _, _ = run([note for note in notes if note.marking], tempo, hand_speed, tune, spared)
    assert unplayable_marked(rows) <= unplayable_marked(alone), (unplayable_marked(rows), unplayable_marked(alone))

    if tune == "top":
        tops = set({note.ms: note.pitch for note in notes}.items())
        assert [row[6:7] in (["tune"], ["tune,"]) for row in rows] == [note[:2] in tops for note in notes]
        bare, _, _ = run([note for note in notes if note.marking or note[:2] in tops], tempo, hand_speed, tune, spared)
        assert unplayable_tune(rows) <= unplayable_tune(bare) or unplayable_marked(rows) < unplayable_marked(bare)

    if spared:
        unspared, _, _ = run(notes, tempo, hand_speed, tune)
        assert standing(rows, spared) <= standing(unspared, spared)
        assert int(scores.splitlines()[2].split()[-1]) == standing(rows, spared)[-1]

    assert [row[:3] for row in rows] == [note.written for note in notes]
    for note, row in zip(notes, rows):
        assert (row[3] == "-") == ("UNPLAYABLE:" in row), row
        assert row[3] == "-" or has_key(row[3], note.pitch), row
        if note.marking:
            assert row[3] in ("-", note.marking) and f"marked {note.marking}" in " ".join(row), row

    prices = carillon.Prices(BELLS, PEDALS, dataclasses.replace(carillon.HER_HANDS, speed=hand_speed))

    def efforts(limbs):
        return prices.efforts(
            (note.ms, note.pitch, limb if has_key(limb, note.pitch) else None)
            for note, limb in zip(notes, limbs)
        )

    old = efforts(carillon.split(note.pitch, note.marking) for note in notes)
    new = efforts(row[3] for row in rows)
    assert [row[4] for row in rows] == ["-" if effort is None else str(effort) for effort in new]
    assert all((row[3] == "-") == (effort is None) for row, effort in zip(rows, new))
    totals = [(sum(filter(None, each)), each.count(None)) for each in (old, new)]
    assert [tuple(map(int, line.split()[2:4])) for line in scores.splitlines()[1:3]] == totals

    bars = collections.defaultdict(list)
    for note, effort in zip(notes, new):
        bars[note.written[0]].append(effort)
    too_hard = [bar for bar, each in bars.items() if None in each or sum(each) * tempo > LIMIT * 240]
    assert re.findall(r"bar (\d+):", demanding) == too_hard
    return totals


def has_key(limb, pitch):
    return pitch in {"LH": BELLS, "RH": BELLS, "LF": PEDALS, "RF": PEDALS, "-": []}[limb]


def tune_and_bass(sixteenth):
    return [random.randrange(72, 84)] + ([] if sixteenth % 4 else [random.randrange(50, 72)])


def anything(_sixteenth):
    return [random.randrange(46, 99) for _ in range(random.randint(1, 5))]


random.seed(1)

# One unbroken phrase of almost an hour, which the old split can play.
(old_effort, old_unplayable), (new_effort, new_unplayable) = check(compose(15_000, 90, 2, tune_and_bass, 0), 90)
assert old_unplayable == new_unplayable == 0 and new_effort < old_effort

# Pieces that nobody could play: too thick, too fast, and for fists that hardly move.
check(compose(2000, 70, 1, anything, 0.1), 70)
check(compose(500, 7500, 1, anything, 0.1), 7500)
check(compose(500, 100, 1, anything, 0.1), 100, hand_speed=1)

# The same, with a tune to keep.
check(compose(2000, 70, 1, anything, 0.1), 70, tune="top")
check(compose(500, 7500, 1, anything, 0.1), 7500, tune="top")
check(compose(500, 100, 1, anything, 0), 100, hand_speed=1, tune="top")

# With a limb to spare. The right fist could rest more than the old split's effort allows, so nearly
# all of that is spent.
notes = compose(15_000, 90, 2, tune_and_bass, 0)
(old_effort, old_unplayable), (new_effort, new_unplayable) = check(notes, 90, spared="RH")
assert old_unplayable == new_unplayable == 0 and old_effort - 200 < new_effort <= old_effort
check(compose(1000, 70, 1, anything, 0.1), 70, tune="top", spared="LH")
check(compose(300, 100, 1, anything, 0.1), 100, hand_speed=1, spared="RF")

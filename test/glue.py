#!/usr/bin/env python3
"""Tests that src/old_module.py raises an exception when her module gives an answer that won't do.

The command reports an exception and exits with 1, but it panics at an answer of the wrong type.
"""

import collections
import enum
import pathlib
import sys
import types
import unittest
from unittest import mock

# These stand in for the types that stet makes from src/old_module.stet.
Limb = enum.Enum("Limb", "left_hand right_hand left_foot right_foot")
Ability = collections.namedtuple("Ability", "reach speed stroke", defaults=[None] * 3)
Attempt = collections.namedtuple("Attempt", "ms pitch limb")
sys.modules["stet"] = types.SimpleNamespace(
    Limb=Limb,
    Link=collections.namedtuple("Link", "move stance"),
    Pair=collections.namedtuple("Pair", "reach speed stroke key_mm"),
    Body=collections.namedtuple("Body", "hands feet"),
)

sys.dont_write_bytecode = True
project = pathlib.Path(__file__).resolve().parent.parent
sys.path[:0] = [str(project / "src"), str(project / "legacy")]

import carillon
import old_module

ATTEMPTS = [Attempt(0, 60, Limb.left_hand), Attempt(0, 72, Limb.right_hand), Attempt(500, 62, Limb.left_hand)]


def prices():
    return old_module.Prices.open(range(48, 97), range(48, 68), Ability(), Ability())


class Glue(unittest.TestCase):
    def test_a_price_with_a_fraction_is_refused(self):
        with mock.patch.object(carillon.Prices, "strike", return_value=20.5):
            with self.assertRaisesRegex(ValueError, "20.5"):
                prices().efforts(ATTEMPTS)


unittest.main()

#!/usr/bin/env python3
"""Tests that src/old_module.py raises an exception when her module gives an answer that won't do.

The command reports an exception and exits with 1, but it panics at an answer of the wrong type.
"""

import collections
import dataclasses
import enum
import pathlib
import sys
import types
import unittest
from unittest import mock

# These stand in for the types that stet makes from src/old_module.stet.
Limb = enum.Enum("Limb", "left_hand right_hand left_foot right_foot")
Ability = collections.namedtuple("Ability", "reach speed stroke", defaults=[None] * 3)
Attempt = collections.namedtuple("Attempt", "ms pitch limb")
sys.modules["stet"] = types.SimpleNamespace(
    Limb=Limb,
    Link=collections.namedtuple("Link", "move stance"),
    Pair=collections.namedtuple("Pair", "reach speed stroke key_mm"),
    Body=collections.namedtuple("Body", "hands feet"),
)

sys.dont_write_bytecode = True
project = pathlib.Path(__file__).resolve().parent.parent
sys.path[:0] = [str(project / "src"), str(project / "legacy")]

import carillon
import old_module

ATTEMPTS = [Attempt(0, 60, Limb.left_hand), Attempt(0, 72, Limb.right_hand), Attempt(500, 62, Limb.left_hand)]


def prices():
    return old_module.Prices.open(range(48, 97), range(48, 68), Ability(), Ability())


def is_u32(value):
    return type(value) is int and 0 <= value < 2**32


def are_prices(values, count):
    return type(values) is list and len(values) == count and all(each is None or is_u32(each) for each in values)


def is_pair(pair):
    return all(map(is_u32, pair[:3])) and all(type(mm) is int and -(2**31) <= mm < 2**31 for mm in pair.key_mm)


# Each makes a call of the port, and says whether the answer has the type that's declared for it.
CALLS = {
    "body": lambda: all(map(is_pair, old_module.body())),
    "split": lambda: [type(limb) for limb in old_module.split([(60, None)])] == [Limb],
    "efforts": lambda: are_prices(prices().efforts(ATTEMPTS), len(ATTEMPTS)),
    "strike": lambda: are_prices([prices().strike(Limb.left_hand, 60)], 1),
    "link": lambda: are_prices(list(prices().link(Limb.left_hand, 60, 62, 500)), 2),
    "rest_ms": lambda: is_u32(prices().rest_ms()),
}

ODD_VALUES = [20.5, 2000.0, -100, 2**32, -(2**32), True, None, "LH", [], [1, 2], [1, 2.5, 3], [1, 2, 3, 4]]


def slips(value):
    """Each way to have a function or a measurement of her module give the value."""
    for name in ("split", "position"):
        yield name, mock.patch.object(carillon, name, return_value=value)
    for name in ("time_needed", "strike", "move", "stance", "efforts"):
        yield name, mock.patch.object(carillon.Prices, name, return_value=value)
    yield "SHORTEST_REST", mock.patch.object(carillon, "SHORTEST_REST", value)
    for pair in ("HER_HANDS", "HER_FEET"):
        for name in Ability._fields:
            changed = dataclasses.replace(getattr(carillon, pair), **{name: value})
            yield f"{pair}.{name}", mock.patch.object(carillon, pair, changed)


class Glue(unittest.TestCase):
    def test_a_price_with_a_fraction_is_refused(self):
        with mock.patch.object(carillon.Prices, "strike", return_value=20.5):
            with self.assertRaisesRegex(ValueError, "20.5"):
                prices().efforts(ATTEMPTS)

    def test_a_stroke_may_be_ruled_out(self):
        with mock.patch.object(carillon.Prices, "strike", return_value=None):
            self.assertIsNone(prices().strike(Limb.left_hand, 48))

    def test_whichever_price_is_none_or_a_whole_number_every_call_succeeds(self):
        for place in ("strike", "move", "stance", "_effort"):
            for value in (None, 0, 1000):
                for name, call in CALLS.items():
                    with self.subTest(value=value, place=place, call=name):
                        with mock.patch.object(carillon.Prices, place, return_value=value):
                            self.assertTrue(call())

    def test_every_call_succeeds_with_her_module_as_it_is(self):
        self.assertEqual([name for name, call in CALLS.items() if not call()], [])

    def test_whatever_her_module_gives_a_call_raises_or_has_its_type(self):
        for value in ODD_VALUES:
            for place, slip in slips(value):
                for name, call in CALLS.items():
                    with self.subTest(value=value, place=place, call=name), slip:
                        try:
                            has_its_type = call()
                        except (KeyError, TypeError, ValueError):
                            continue
                        self.assertTrue(has_its_type)


unittest.main()

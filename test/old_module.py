#!/usr/bin/env python3
"""Tests the old module by itself, against prices that were worked out by hand."""

import pathlib
import sys
import unittest

sys.dont_write_bytecode = True
sys.path.insert(0, str(pathlib.Path(__file__).resolve().parent.parent / "legacy"))

import carillon

C3, G3, C4, C5, D5, C6, C7 = 48, 55, 60, 72, 74, 84, 96
BATONS, PEDALS = range(C3, C7 + 1), range(C3, 68)
PRICES = carillon.Prices(BATONS, PEDALS)


class OldModule(unittest.TestCase):
    def test_split_changes_limb_at_fixed_pitches(self):
        limbs = [carillon.split(pitch) for pitch in (G3 - 1, G3, C4 - 1, C4, C5 - 1, C5)]
        self.assertEqual(limbs, ["LF", "RF", "RF", "LH", "LH", "RH"])

    def test_split_follows_a_marking(self):
        self.assertEqual(carillon.split(C3, "RH"), "RH")

    def test_heavy_bells_suit_feet_and_each_limb_its_own_side(self):
        limbs = ("LH", "RH", "LF", "RF")
        self.assertEqual([PRICES.strike(limb, C3) for limb in limbs], [38, 54, 22, 30])
        self.assertEqual([PRICES.strike(limb, C6) for limb in ("LH", "RH")], [18, 10])

    def test_a_move_is_limited_by_her_speed(self):
        # An octave is 322 mm, which takes 161 ms on top of the stroke's 140.
        prices = [PRICES.move("RH", C5, C6, gap) for gap in (0, 300, 301, 602, PRICES.rest)]
        self.assertEqual(prices, [None, None, 116, 41, 0])

    def test_a_chord_is_limited_by_her_reach(self):
        # From F3 to C7 is 25 batons, or 1150 mm.
        self.assertEqual(PRICES.stance("RH", 53, C7, 0), 0)
        self.assertIsNone(PRICES.stance("RH", 52, C7, 0))
        self.assertEqual(PRICES.stance("RH", 52, C7, 23), 0)

    def test_arms_cross_at_a_price_and_legs_do_not(self):
        self.assertEqual([PRICES.stance("LH", C5, D5, gap) for gap in (0, 250, 500)], [49, 24, 0])
        self.assertIsNone(PRICES.stance("LH", C5, C6, 0))
        self.assertIsNone(PRICES.stance("LF", C3, C3 + 1, 0))

    def test_a_slow_player_needs_a_longer_rest(self):
        slow = carillon.Ability(reach=1150, speed=500, stroke=140)
        self.assertEqual(PRICES.rest, 1039)
        self.assertEqual(carillon.Prices(BATONS, [], hands=slow).rest, 140 + 2 * 1288)

    def test_a_note_that_is_left_out_does_not_move_the_limb(self):
        strokes = [(0, C5, "RH"), (100, C7, "RH"), (200, C6, None), (280, C5, "RH")]
        self.assertEqual(PRICES.efforts(strokes), [10, None, None, 35])


unittest.main()

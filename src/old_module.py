"""The Python side of old_module.stet. It only translates: every price is in carillon.py.

Stet panics at an answer that doesn't fit its type, so this raises an exception for one instead.
"""

import dataclasses

import carillon
from stet import Body, Limb, Link, Pair

LABELS = {
    Limb.left_hand: carillon.LEFT_HAND,
    Limb.right_hand: carillon.RIGHT_HAND,
    Limb.left_foot: carillon.LEFT_FOOT,
    Limb.right_foot: carillon.RIGHT_FOOT,
}
LIMBS = {label: limb for limb, label in LABELS.items()}


def whole(what, value, low=0, high=2**32 - 1):
    if type(value) is not int or not low <= value <= high:
        raise ValueError(f"it gave {value!r} for {what}, which isn't a whole number from {low} to {high}")
    return value


def price(value):
    return None if value is None else whole("a price", value)


def adjusted(hers, given):
    measures = {"reach": given.reach, "speed": given.speed, "stroke": given.stroke}
    changes = {name: value for name, value in measures.items() if value is not None}
    return dataclasses.replace(hers, **changes)


class Prices:
    def __init__(self, prices):
        self.prices = prices

    @staticmethod
    def open(batons, pedals, hands, feet):
        hands, feet = adjusted(carillon.HER_HANDS, hands), adjusted(carillon.HER_FEET, feet)
        return Prices(carillon.Prices(batons, pedals, hands, feet))

    def efforts(self, attempts):
        efforts = self.prices.efforts([(each.ms, each.pitch, LABELS.get(each.limb)) for each in attempts])
        if len(efforts) != len(attempts):
            raise ValueError(f"it gave {len(efforts)} prices for {len(attempts)} notes")
        return [price(effort) for effort in efforts]

    def strike(self, limb, pitch):
        return price(self.prices.strike(LABELS[limb], pitch))

    def link(self, limb, start, end, gap):
        label = LABELS[limb]
        move = self.prices.move(label, start, end, gap)
        return Link(price(move), price(self.prices.stance(carillon.PARTNER[label], start, end, gap)))

    def rest_ms(self):
        return whole("a rest", self.prices.rest)


def body():
    def pair(hers, limb):
        key_mm = [whole("a position", carillon.position(limb, pitch), -(2**31), 2**31 - 1) for pitch in range(128)]
        return Pair(whole("a reach", hers.reach), whole("a speed", hers.speed), whole("a stroke", hers.stroke), key_mm)

    return Body(pair(carillon.HER_HANDS, carillon.LEFT_HAND), pair(carillon.HER_FEET, carillon.LEFT_FOOT))


def split(notes):
    return [LIMBS[carillon.split(pitch, LABELS.get(marking))] for pitch, marking in notes]

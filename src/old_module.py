"""The Python side of old_module.stet. It only translates: every price is in carillon.py."""

import dataclasses

import carillon
from stet import Body, Limb, Link, Pair

LABELS = {
    Limb.left_hand: carillon.LEFT_HAND,
    Limb.right_hand: carillon.RIGHT_HAND,
    Limb.left_foot: carillon.LEFT_FOOT,
    Limb.right_foot: carillon.RIGHT_FOOT,
}
LIMBS = {label: limb for limb, label in LABELS.items()}


def adjusted(hers, given):
    measures = {"reach": given.reach, "speed": given.speed, "stroke": given.stroke}
    changes = {name: value for name, value in measures.items() if value is not None}
    return dataclasses.replace(hers, **changes)


class Prices:
    def __init__(self, prices):
        self.prices = prices

    @staticmethod
    def open(batons, pedals, hands, feet):
        hands, feet = adjusted(carillon.HER_HANDS, hands), adjusted(carillon.HER_FEET, feet)
        return Prices(carillon.Prices(batons, pedals, hands, feet))

    def efforts(self, attempts):
        return self.prices.efforts([(each.ms, each.pitch, LABELS.get(each.limb)) for each in attempts])

    def strike(self, limb, pitch):
        return self.prices.strike(LABELS[limb], pitch)

    def link(self, limb, start, end, gap):
        label = LABELS[limb]
        move = self.prices.move(label, start, end, gap)
        return Link(move, self.prices.stance(carillon.PARTNER[label], start, end, gap))

    def rest_ms(self):
        return self.prices.rest


def body():
    def pair(hers, limb):
        key_mm = [carillon.position(limb, pitch) for pitch in range(128)]
        return Pair(hers.reach, hers.speed, hers.stroke, key_mm)

    return Body(pair(carillon.HER_HANDS, carillon.LEFT_HAND), pair(carillon.HER_FEET, carillon.LEFT_FOOT))


def split(notes):
    return [LIMBS[carillon.split(pitch, LABELS.get(marking))] for pitch, marking in notes]

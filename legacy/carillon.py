"""The carillonneur's old module: what her movements cost, and a split of the notes by pitch.

Pitches are MIDI numbers (60 is C4), times are milliseconds and distances are millimeters.
A price is a whole number of effort points, or None for something that she can't do.
"""

from dataclasses import dataclass

LEFT_HAND, RIGHT_HAND, LEFT_FOOT, RIGHT_FOOT = "LH", "RH", "LF", "RF"
FEET = (LEFT_FOOT, RIGHT_FOOT)
LEFT = (LEFT_HAND, LEFT_FOOT)
PARTNER = {
    LEFT_HAND: RIGHT_HAND,
    RIGHT_HAND: LEFT_HAND,
    LEFT_FOOT: RIGHT_FOOT,
    RIGHT_FOOT: LEFT_FOOT,
}

G3, C4, G4, C5 = 55, 60, 67, 72

# The distance between neighboring naturals. A sharp sits halfway between two of them.
BATON_SPACING, PEDAL_SPACING = 46, 86
HALF_SPACES = (0, 1, 2, 3, 4, 6, 7, 8, 9, 10, 11, 12)

SHORTEST_REST = 1000
UNCROSSING_TIME = 500


@dataclass(frozen=True)
class Ability:
    """What a pair of limbs can do."""

    reach: int  # how far apart the two can strike at once
    speed: int  # sideways, in millimeters a second
    stroke: int  # the shortest time between two strokes of one limb on one key


HER_HANDS = Ability(reach=1150, speed=2000, stroke=140)
HER_FEET = Ability(reach=800, speed=1200, stroke=250)


def split(pitch, marking=None):
    """The limb that she marked, or else the one whose fixed range has the pitch."""
    if marking is not None:
        return marking
    if pitch < G3:
        return LEFT_FOOT
    if pitch < C4:
        return RIGHT_FOOT
    return LEFT_HAND if pitch < C5 else RIGHT_HAND


def position(limb, pitch):
    """How far to the right a pitch lies, on the keyboard that the limb plays."""
    octave, step = divmod(pitch, 12)
    spacing = PEDAL_SPACING if limb in FEET else BATON_SPACING
    return (14 * octave + HALF_SPACES[step]) * spacing // 2


def rightward(limb, start, end):
    """The distance from one pitch to another, which is negative if it goes to the left."""
    return position(limb, end) - position(limb, start)


class Prices:
    """Her prices at one keyboard, whose batons and pedals are given as pitches."""

    def __init__(self, batons, pedals, hands=HER_HANDS, feet=HER_FEET):
        self.hands, self.feet = hands, feet

        # After this long, a limb has had time to get anywhere, and its last note costs nothing.
        self.rest = SHORTEST_REST
        for limb, keys in ((LEFT_HAND, batons), (LEFT_FOOT, pedals)):
            if keys:
                self.rest = max(self.rest, self.time_needed(limb, min(keys), max(keys)))

    def ability(self, limb):
        return self.feet if limb in FEET else self.hands

    def time_needed(self, limb, start, end):
        ability = self.ability(limb)
        distance = abs(rightward(limb, start, end))
        return ability.stroke + (1000 * distance + ability.speed - 1) // ability.speed

    def strike(self, limb, pitch):
        """The stroke itself. Low bells have heavy clappers, which tire a fist more than a foot."""
        if limb in FEET:
            weight, middle = 18 + max(0, C4 - pitch) // 3, G3
        else:
            weight, middle = 10 + max(0, G4 - pitch) * 3 // 2, C5
        offset = rightward(limb, middle, pitch)
        across_body = max(0, offset if limb in LEFT else -offset)
        return weight + across_body // 40

    def move(self, limb, start, end, gap):
        """Getting from `start` to `end` in `gap`. Haste costs up to 100 points."""
        if gap >= self.rest:
            return 0
        needed = self.time_needed(limb, start, end)
        if needed > gap:
            return None
        return abs(rightward(limb, start, end)) // 20 + 100 * needed**2 // gap**2

    def stance(self, limb, partner_pitch, pitch, gap):
        """Striking `pitch` when the other hand or foot struck `partner_pitch`, `gap` earlier."""
        if gap >= self.rest:
            return 0
        ability = self.ability(limb)
        offset = rightward(limb, partner_pitch, pitch)
        spread = -offset if limb in LEFT else offset  # negative if the limbs are crossed

        # Her arms can cross a little and her legs can't, but the partner has had time to move.
        deepest_crossing = 0 if limb in FEET else ability.reach // 4
        moved = ability.speed * gap // 1000
        if not -deepest_crossing - moved <= spread <= ability.reach + moved:
            return None
        if spread >= 0:
            return 0
        return (40 + -spread // 5) * max(0, UNCROSSING_TIME - gap) // UNCROSSING_TIME

    def efforts(self, strokes):
        """The price of each (time, pitch, limb), which come in order of time.

        A note with no limb, or one that she can't get to, is left out: its price is None, and
        the limb stays where it was.
        """
        latest, efforts = {}, []
        for time, pitch, limb in strokes:
            effort = None if limb is None else self._effort(latest, time, pitch, limb)
            if effort is not None:
                latest[limb] = (time, pitch)
            efforts.append(effort)
        return efforts

    def _effort(self, latest, time, pitch, limb):
        parts = [self.strike(limb, pitch)]
        for earlier_limb, price in ((limb, self.move), (PARTNER[limb], self.stance)):
            if earlier_limb in latest:
                earlier_time, earlier_pitch = latest[earlier_limb]
                parts.append(price(limb, earlier_pitch, pitch, time - earlier_time))
        return None if None in parts else sum(parts)

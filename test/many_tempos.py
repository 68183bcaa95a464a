#!/usr/bin/env python3
"""Takes the built program through every tempo, and checks that its clock is still exact."""

import math
import os
import random
import subprocess
from fractions import Fraction

random.seed(1)
tempos = random.sample(range(1, 10_000), 9999)
lines, start = [], Fraction(0)
for bar, tempo in enumerate(tempos):
    meter = random.randint(1, 999)
    lines += [f"tempo {tempo} from {bar}", f"beats {meter} from {bar}"]
    start += Fraction(60_000 * meter, tempo)

# The next bar is at 60, so a billionth of a beat is a nanosecond.
bar = len(tempos)
lines += [f"tempo 60 from {bar}", f"beats 4 from {bar}"]
tick_ns = math.ceil((math.ceil(start) - start) * 1_000_000)  # when a millisecond begins


def is_refused(first_ns, second_ns):
    """One bell can't be written twice in one millisecond."""
    notes = [f"{bar} 1.{ns:09} C5" for ns in (first_ns, second_ns)]
    run = subprocess.run([os.environ["PROGRAM"]], input="\n".join(lines + notes), text=True, capture_output=True)
    assert run.returncode == 0 or "already struck" in run.stderr, run.stderr
    return run.returncode != 0


assert not is_refused(tick_ns + 999_999, tick_ns + 1_000_000)
assert is_refused(tick_ns, tick_ns + 999_999)
